// Why an edit was rejected.
import json { Json }
import ./angles
import ./geometry { Point }
import ./ids { Author, Item, RevisionNumber, VertexId }

pub data Subject { item: Item }
pub data Place { at: Point }
pub data OddCreases { vertex: VertexId?, at: Point, count: Size }

// `nanodegrees` is how far apart the two alternating sums are.
pub data UnequalAngles { vertex: VertexId?, at: Point, nanodegrees: Int }

pub data WrongFoldCount { vertex: VertexId?, at: Point, mountains: Size, valleys: Size }
pub data Collision { vertex: VertexId?, at: Point }
pub data CannotJoin { vertex: VertexId, at: Point, count: Size }

// Something that can happen to a vertex or a crease without an author's knowing.
pub table Event | phrase: Str {
  added         | "added"
  moved         | "moved"
  deleted       | "deleted"
  committed     | "committed"
  joined        | "given a crease"
  redrawn       | "drawn over"
  assigned      | "assigned"
}

pub data Conflict { item: Item, event: Event, revision: RevisionNumber, author: Author }

pub type Problem =
  | odd_creases(OddCreases)
  | unequal_angles(UnequalAngles)
  | conflict(Conflict)
  | future_base
  | forgotten_base
  | unknown(Subject)
  | zero_length(Place)
  | too_close(Place)
  | overlap(Place)
  | too_large
  | full
  | wrong_fold_count(WrongFoldCount)
  | paper_collides(Collision)
  | mixed_folds(Place)
  | cannot_join(CannotJoin)

pub Problem is Json { tag = :member("kind") }

pub fn Problem.explanation(self) -> Text {
  match self {
    :odd_creases(OddCreases { vertex, at, count }) => {
      "{vertex_label(vertex, at)} would have an odd number of committed creases ({count})"
    }
    :unequal_angles(UnequalAngles { vertex, at, nanodegrees }) => {
      degrees = (F64(nanodegrees) / F64(angles.degree)).to_fixed(3)
      "{vertex_label(vertex, at)} would have alternating angles whose sums are {degrees} degrees apart"
    }
    :conflict(Conflict { item, event, revision, author }) => {
      "{label(item)} was {event.phrase} by {author} in revision {revision}"
    }
    :future_base => "the base is later than the latest revision"
    :forgotten_base => "the base is too old to rebase from"
    :unknown(Subject { item }) => "there's no {label(item)}"
    :zero_length(Place { at }) => "both ends of a crease would be at {position(at)}"
    :too_close(Place { at }) => "two vertices would touch at {position(at)}"
    :overlap(Place { at }) => "one crease would lie on another, starting at {position(at)}"
    :too_large => "the edit is too much work to do at once"
    :full => "the pattern would have too many vertices or creases"
    :wrong_fold_count(WrongFoldCount { vertex, at, mountains, valleys }) => {
      "{vertex_label(vertex, at)} wouldn't fold flat with {mountains.with_noun("mountain", "mountains")} and {valleys.with_noun("valley", "valleys")}"
    }
    :paper_collides(Collision { vertex, at }) => {
      "the paper would pass through itself at {vertex_label(vertex, at)}"
    }
    :mixed_folds(Place { at }) => "a crease would be both a mountain and a valley at {position(at)}"
    :cannot_join(CannotJoin { vertex, at, count: 2 }) => {
      "{vertex_label(vertex, at)} is a corner, so its creases can't be joined"
    }
    :cannot_join(CannotJoin { vertex, at, count }) => {
      "{vertex_label(vertex, at)} has {count.with_noun("crease", "creases")}, and a join needs two"
    }
  }
}

fn label(item: Item) -> Text {
  match item {
    :vertex(id) => "vertex {Int(id)}"
    :crease(id) => "crease {Int(id)}"
  }
}

fn vertex_label(vertex: VertexId?, at: Point) -> Text {
  id = vertex else return "the new vertex at {position(at)}"
  "vertex {Int(id)} at {position(at)}"
}

fn position(at: Point) -> Text { "({at.x}, {at.y})" }
