// All that the server saves, and the one way to edit it.
import json
import sha256
import server/saved_state
import server/store
import ./budget { Budget }
import ./editor
import ./flatness
import ./history { Background, History, Revision }
import ./ids { Author, CreaseId, EditNumber, Item, RevisionNumber }
import ./news/news { News }
import ./operations { Op }
import ./pattern { Pattern }
import ./problem { Event, Problem, Subject }
import ./rebase { named_crease, rebase }
import ./receipts { Digest, Outcome, Receipt, Receipts }
import ./replica
import ./safeguard
import ./unseen
import ./workspace { Workspace }

pub type Session {
  pub readonly pattern: Pattern = Pattern.new(),
  pub readonly history: History = History.new(),
  pub readonly receipts: Receipts = Receipts.new(),
}

pub Session is store.Tables

pub fn Session.new() -> Session { Session {} }

pub const database = saved_state.Database<Session>.new()

pub Session is saved_state.Stored {
  // This runs after every change, whatever code made it, and nothing is saved if it's broken.
  fn rules(before: Session, after: Session, edit tx: saved_state.Tx) {
    folds_flat = safeguard.keeps_flat(before.pattern, after.pattern)
    tx.guard_rule("committed creases fold flat at every vertex inside the sheet", folds_flat)

    if not tx.skips_proof {
      // **Flat folding.** No change spoils a vertex, whether or not the editor looked at it.
      proved require if flatness.is_flat(before.pattern) { flatness.is_flat(after.pattern) }

      // **The same pattern for everyone.**
      proved require is_recorded(before, after)
    }
  }
}

pub proof fn blank_sheet_is_flat() { claim flatness.is_flat(Session {}.pattern) }

// The pattern only changes along with one new revision, whose changes turn any copy of the old
// pattern into a copy of the new one. An earlier revision may be forgotten, but is never rewritten.
spec fn is_recorded(before: Session, after: Session) -> Bool {
  if identical(after.history, before.history) { return identical(after.pattern, before.pattern) }
  after.history.latest == before.history.latest + 1
    and after.history.get(after.history.latest) is some(revision)
    and replica.leads_to(before.pattern, revision.changes.value, after.pattern)
    and after.history.keeps_revisions_of(before.history)
}

// `base` is the revision that the author saw.
pub data Edit { number: EditNumber, base: RevisionNumber, ops: List<Op> }

// The base is left out, so that a client that resends with a newer one still gets its answer.
fn Edit.digest(self) -> Digest { sha256.sha256(json.encode(@ops)) }

pub type SkipReason = out_of_order | number_reused | answer_forgotten
pub type Answer = handled(Outcome) | skipped(SkipReason)

// `kept` is news that the caller has already read from this history. It's used if it's up to date
// and for this edit's author and base, and the answer is the same either way.
pub fn Session.submit(
  edit self,
  author: Author,
  request: Edit,
  history_capacity: Size = history.default_capacity,
  kept: News = News.new(),
) -> Answer {
  // **Once only.** An edit changes nothing unless it has its author's next number, and then it
  // uses that number up. Nobody's numbers go back.
  spec is_next = request.number == (old @receipts).next_number(author)
  claim if is_next {
    @receipts.next_number(author) == request.number + 1
  } else {
    identical(self, old self)
  }

  claim every anyone: Text {
    @receipts.next_number(anyone) >= (old @receipts).next_number(anyone)
  }

  // **Whole or not at all.** Only a newly accepted edit changes the pattern, and it makes one
  // revision.
  claim if is_next and result is :handled(:accepted(revision)) {
    revision == @history.latest and revision == old @history.latest + 1
  } else {
    identical(@pattern, old @pattern) and identical(@history, old @history)
  }

  claim is_recorded(old self, self)
  claim if flatness.is_flat(old @pattern) { flatness.is_flat(@pattern) }

  // **The first answer again.** An edit that has the next number is handled, and its answer is
  // remembered for that author's next 999 edits. While it is, sending the edit again gets it.
  claim if is_next { result is :handled(_) }
  claim if result is :handled(outcome) { @remembers(author, request, outcome) }
  claim @receipts.keeps_recent(old @receipts)
  claim every outcome: Outcome {
    if (old self).remembers(author, request, outcome) { result == :handled(outcome) }
  }

  claim (result == :skipped(:out_of_order))
    == (request.number > (old @receipts).next_number(author))

  // **Not just refusing.** A commit that has the latest base is accepted if it would fold flat.
  claim if is_next
      and request.base == old @history.latest
      and old @history.oldest_base <= request.base
      and request.ops is [:commit(commit)]
      and editor.is_fair_commit(old @pattern, commit.creases) {
    result is :handled(:accepted(_)) and pattern.is_commit(old @pattern, commit.creases, @pattern)
  }

  digest = request.digest()
  next = @receipts.next_number(author)
  if request.number > next { return :skipped(:out_of_order) }
  if request.number < next {
    receipt = @receipts.get(author, request.number) else return :skipped(:answer_forgotten)
    return if receipt.digest == digest {
      :handled(receipt.outcome)
    } else {
      :skipped(:number_reused)
    }
  }

  outcome = @accept_or_reject(author, request, history_capacity, kept)
  @receipts.add(author, Receipt { digest, outcome })
  :handled(outcome)
}

spec fn Session.remembers(self, author: Author, request: Edit, outcome: Outcome) -> Bool {
  request.number < @receipts.next_number(author)
    and @receipts.get(author, request.number) == Receipt { digest: request.digest(), outcome }
}

// Makes the edit the next revision, unless it has a problem.
fn Session.accept_or_reject(
  edit self,
  author: Author,
  request: Edit,
  history_capacity: Size,
  kept: News,
) -> Outcome {
  (work, background) = @preview(author, request, kept) catch problem { return :rejected(problem) }
  @pattern = work.pattern
  revision = Revision {
    author,
    edit_number: request.number,
    changes: Frozen.of(work.changes),
    background: Frozen.of(background),
  }

  @history.add(revision, history_capacity)
  :accepted(@history.latest)
}

// Returns what the edit would do, and changes nothing. This checks its base and finds its news.
fn Session.preview(self, author: Author, request: Edit, kept: News) -> (Workspace, Background) {
  // **Unseen work.** The editor is never asked to undo what someone else has done since the base,
  // and it's told of that work, for its joins to spare.
  claim before editor.perform(_, ops, _, told) {
    every item: Item, event: Event {
      if kept.is_true_to(@history)
          and unseen.is_work_of_others(
            @history, request.base, @history.latest, author, item, event,
          ) {
        not unseen.undoes(ops, item, event, @pattern) and told.tells_of(item, event)
      }
    }
  }

  if request.base > @history.latest { fail Problem.future_base }
  if request.base < @history.oldest_base { fail Problem.forgotten_base }
  if request.base < @history.latest and kept.is_for(author, request.base, @history.latest) {
    @rebase_and_perform(request.ops, kept)
  } else {
    @rebase_and_perform(request.ops, news.since(@history, request.base, author, @pattern))
  }
}

fn Session.rebase_and_perform(self, ops: [Op], since_base: News) -> (Workspace, Background) {
  var budget = Budget()
  rebased = rebase(ops, since_base, @pattern, edit budget)
  work = editor.perform(@pattern, rebased.ops, budget, since_base) catch problem {
    :unknown(Subject { item: :crease(piece) }) = problem else fail problem
    fail Problem.unknown(Subject { item: named_crease(piece, ops, since_base.lineage) })
  }

  background = Background {
    lifted: work.lifted,
    straightened: rebased.straightened,
    recommitted: recommitted_by(rebased.ops, @pattern),
    reassigned: work.reassigned.keys(),
    joins: work.joins,
  }

  (work, background)
}

// A commit is its author's work even where it changes nothing.
fn recommitted_by(ops: [Op], before: Pattern) -> List<CreaseId> {
  var named = Set<CreaseId>()
  for op in ops {
    if op is :commit(commit) { named.extend(commit.creases) }
  }

  named.keys().filter(crease => before.crease(crease).is_committed)
}
