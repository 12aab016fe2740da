// The passes that match old warnings with current ones, from the strongest evidence to the weakest.
import ./alignment { CurrentLine, Sides, Surroundings }
import ./contests { Contests }
import ./edited_lines { Found }
import ./entry { Copies, Entries, Entry }
import ./moves
import ./options { Options }
import ./pairing { Pairing, entries_of, only_surplus_is_left }
import ./spare { Spare }
import ./texts { Texts }
import ./words

// Where a pass has several warnings to choose from, it first pairs those that agree in the most
// detail. These are tried in order.
type Detail = message_and_column | wording_and_column | message | wording | column | nothing

const with_wording: List<Detail> = [:message_and_column, :wording_and_column, :message, :wording]
const without_wording: List<Detail> = [:column, :nothing]

// What two warnings have to share, beside their kind, to be paired in one round of a pass.
data Hint { message: List<u8> = [], column: Size = 0 }

// A warning that needs its wording sits out the rounds that don't compare that.
fn hint(entry: Entry, detail: Detail) -> Hint? {
  if entry.needs_wording and detail is :column | :nothing { return none }

  warning = entry.warning
  match detail {
    :message_and_column => Hint { message: copy warning.message.bytes, column: warning.column }
    :wording_and_column => Hint { message: words.wording(warning.message), column: warning.column }
    :message => Hint { message: copy warning.message.bytes }
    :wording => Hint { message: words.wording(warning.message) }
    :column => Hint { column: warning.column }
    :nothing => Hint {}
  }
}

pub fn run(take entries: Entries, texts: Texts, options: Options) -> Pairing {
  proved require every entry in entries.current { not entry.needs_wording }
  claim result.holds(old entries.baseline, old entries.current)
  claim result.min_likeness == options.min_line_likeness
  claim result.leaves_only_surplus()
  claim every found in result.matches {
    moves.is_allowed(found, texts.baseline, texts.current, texts.successors, options)
  }

  var pairing = Pairing(entries.baseline, entries.current, options.min_line_likeness)
  spare = Spare(pairing)
  var contests = Contests(pairing, spare)
  foresee_moves(edit pairing, edit contests, spare, texts, options)
  match_by_sure_position(edit pairing)
  match_by_content(edit pairing, with_wording, contests)
  match_by_content(edit pairing, without_wording, contests)
  proof only_surplus_is_left(pairing)
  match_moves(edit pairing, texts, options)
  match_by_surroundings(edit pairing, entries.copies)
  pairing
}

// If one of two like warnings has left a text or arrived in it, a diff can only guess which, and an
// inserted blank line can change its guess. The one that moved would then look new, so the
// witnesses are asked first.
fn foresee_moves(
  edit pairing: Pairing,
  edit contests: Contests,
  take spare: Spare,
  texts: Texts,
  options: Options,
) {
  claim pairing.extends_without_moves(old pairing)
  claim if (old pairing).is_balanced() { pairing.is_balanced() }

  needed = options.min_moved_witnesses else return
  if not spare.has_choice() { return }

  search = moves.start_search(pairing, spare, texts, needed) else return
  for before in search.possible_movers() { contests.add_mover(pairing.baseline[before].entry) }
  for found in search.best_moves(pairing, spare) { pairing.foresee_move(found.before, found.after) }
}

fn match_by_sure_position(edit pairing: Pairing) {
  claim pairing.extends_without_moves(old pairing)
  claim if (old pairing).is_balanced() { pairing.is_balanced() }

  for detail in Detail.all {
    link_staying(
      edit pairing,
      entry => some((try (try entry.place).sure_position(), try hint(entry, detail))),
    )
  }
}

// Where several lines have the same content, those in the same surroundings are paired first. The
// diff only guessed among those, so its choice counts for less than the warnings' details.
fn match_by_content(edit pairing: Pairing, details: [Detail], contests: Contests) {
  proved require every entry in entries_of(pairing.current) { not entry.needs_wording }
  claim pairing.extends_without_moves(old pairing)
  claim if (old pairing).is_balanced() { pairing.is_balanced() }
  claim if details.last() == :wording { pairing.has_no_pair_left(needs_wording: true) }
  claim if details.last() == :nothing { pairing.has_no_pair_left(needs_wording: false) }

  for detail in details {
    link_staying(
      edit pairing,
      entry => some((try guessed_position(entry, contests), try hint(entry, detail))),
    )
    link_in_surroundings(edit pairing, :both, detail)
  }

  for sides in [Sides.above, :below] {
    for detail in details { link_in_surroundings(edit pairing, sides, detail) }
  }

  for done, detail in details {
    invariant if details[..done].last() == :wording {
      pairing.has_no_pair_left(needs_wording: true)
    }

    invariant if details[..done].last() == :nothing {
      pairing.has_no_pair_left(needs_wording: false)
    }

    link_by_content(edit pairing, entry => hint(entry, detail))
  }
}

// In a contest the guess doesn't count across landmarks, since an inserted line can change it.
fn guessed_position(entry: Entry, contests: Contests) -> (CurrentLine, Surroundings)? {
  place = try entry.place
  is_contested = contests.has(entry)
  (try place.kept_line, if is_contested { place.surroundings(:both) } else { Surroundings {} })
}

fn link_in_surroundings(edit pairing: Pairing, sides: Sides, detail: Detail) {
  claim pairing.extends_without_moves(old pairing)
  claim if (old pairing).is_balanced() { pairing.is_balanced() }

  link_by_content(
    edit pairing,
    entry => some(((try entry.place).surroundings(sides), try hint(entry, detail))),
  )
}

// Of the warnings that have the same hint, those that may move are the last to be linked.
fn link_by_content<Shared: Key + Owned + Copy>(
  edit pairing: Pairing,
  hint_of: pure fn(Entry) -> Shared?,
) {
  proved require every before: Entry {
    every after: Entry {
      hint_of(before) is none or hint_of(before) != hint_of(after) or before.allows_wording(after)
    }
  }

  claim pairing.extends_without_moves(old pairing)
  claim if (old pairing).is_balanced() { pairing.is_balanced() }
  claim every before in pairing.baseline {
    every after in pairing.current {
      if not before.is_matched
          and not after.is_matched
          and before.entry.kind() == after.entry.kind() {
        hint_of(after.entry) is none or hint_of(before.entry) != hint_of(after.entry)
      }
    }
  }

  if pairing.baseline.any(slot => slot.may_move) { link_staying(edit pairing, hint_of) }
  pairing.link_alike(slot => hint_of(slot.entry))
}

fn link_staying<Shared: Key + Owned + Copy>(
  edit pairing: Pairing,
  hint_of: pure fn(Entry) -> Shared?,
) {
  proved require every before: Entry {
    every after: Entry {
      hint_of(before) is none or hint_of(before) != hint_of(after) or before.allows_wording(after)
    }
  }

  claim pairing.extends_without_moves(old pairing)
  claim if (old pairing).is_balanced() { pairing.is_balanced() }

  pairing.link_alike(slot => if slot.may_move { none } else { hint_of(slot.entry) })
}

fn match_moves(edit pairing: Pairing, texts: Texts, options: Options) {
  claim pairing.extends(old pairing)
  claim if (old pairing).leaves_only_surplus() { pairing.leaves_only_surplus() }
  claim every found in pairing.matches {
    (old pairing).matches.has(found)
      or moves.is_allowed(found, texts.baseline, texts.current, texts.successors, options)
  }

  needed = options.min_moved_witnesses else return
  spare = Spare(pairing)
  search = moves.start_search(pairing, spare, texts, needed) else return
  for found in search.best_moves(pairing, spare) {
    written = pairing.current[found.after].entry.written
    pairing.link(found.before, found.after, :move(written, found.witnesses))
  }
}

fn match_by_surroundings(edit pairing: Pairing, copies: Copies) {
  claim pairing.extends_without_moves(old pairing)
  claim if (old pairing).leaves_only_surplus() { pairing.leaves_only_surplus() }

  min_likeness = pairing.min_likeness
  for sides in Sides.all {
    edited = edited_lines.find(pairing.baseline, pairing.current, sides, min_likeness)
    link_edited(edit pairing, edited)
  }

  edited = edited_lines.find_beside_copies(pairing.baseline, pairing.current, copies, min_likeness)
  link_edited(edit pairing, edited)
}

fn link_edited(edit pairing: Pairing, edited: [Found]) {
  proved require every found in edited {
    found.is_sound(entries_of(pairing.baseline), entries_of(pairing.current), pairing.min_likeness)
  }

  claim pairing.extends_without_moves(old pairing)
  claim if (old pairing).leaves_only_surplus() { pairing.leaves_only_surplus() }

  for found in edited {
    pairing.link(found.before, found.after, :surroundings(found.edited))
  }
}
