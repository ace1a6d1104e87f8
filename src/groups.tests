type Small = Int where 0 <= it < 8

test "groups match a plain list of each crease's head" (ties: List<(Small, Small)>) {
  ids = List.filled_by(8, i => CreaseId(i))
  var groups = Groups.new(), heads = copy ids
  for (part, whole) in ties {
    groups.tie(ids[part], ids[whole])
    heads = heads.map(head => if head == heads[part] { heads[whole] } else { head })
    for index, id in ids {
      expect groups.head(id) == heads[index]
      expect groups.members(id).sorted_by(it => Int(it))
        == ids.filter(other => heads[Int(other)] == heads[index])
    }
  }
}
