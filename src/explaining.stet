// Tests which mistakes explain a quarantined file. Each mistake says what every file on the plate
// should have been called, and the markers then say whether those names fit.
import json { Json }
import ./grid { Grid, Well }
import ./markers { Profile, Tolerance, Verdict }
import ./mistakes { Mistake }
import ./names { Name }

pub data Entry { file: Text, sample: Name, profile: Frozen<Profile> }

// A released file, with its sample's tolerance. It has a well only if it's on the plate that's
// being explained.
pub data Witness { well: Well?, profile: Frozen<Profile>, tolerance: Tolerance }

// A plate's labeled files in the order that they were uploaded, and the released files of each
// sample that they name.
pub data Sheet {
  plate: Text,
  shape: Grid,
  entries: Map<Well, Entry>,
  witnesses: Map<Text, List<Witness>>,
}

// What the markers say of a file's new name.
// - `confirmed`: they agree with it, and didn't with the old one.
// - `contradicted`: they disagree with it, so the file will be in quarantine.
// - `undecided`: they can't tell the two names apart, or there's no new name.
pub type Finding = confirmed | contradicted | undecided
pub Finding is Json

// An approval checks each listed file's name afresh, so one that keeps its name mustn't be listed.
pub data Move { well: Well, file: Text, from: Name, to: Name?, finding: Finding } where to != from

pub data Explanation { plate: Text, mistake: Mistake, moves: List<Move> }

pub fn Explanation.count(self, finding: Finding) -> Size {
  @moves.count(move => move.finding == finding)
}

// One failed or contaminated well shouldn't hide a mistake that explains all the others.
pub fn Explanation.margin(self) -> Int { Int(@count(:confirmed)) - @count(:contradicted) }

spec fn Explanation.expected_margin(self) -> Int {
  @moves.count(move => move.finding is :confirmed)
    - @moves.count(move => move.finding is :contradicted)
}

spec fn Explanation.outranks(self, other: Explanation) -> Bool {
  @expected_margin() > other.expected_margin()
    or (@expected_margin() == other.expected_margin() and @moves.size < other.moves.size)
}

// The greatest margins come first, and among those the ones that change the fewest labels. Any
// that still tie stay in order, and of those that make the same moves only the first is kept.
pub fn ranked(explanations: [Explanation]) -> List<Explanation> {
  claim every kept in result { explanations.has(kept) }
  claim every given in explanations { result.any(kept => kept.moves == given.moves) }
  claim every j in 0..result.size {
    every i in 0..j { not result[j].outranks(result[i]) }
  }

  var found = List<Explanation>()
  for explanation in explanations {
    if not found.any(simpler => simpler.moves == explanation.moves) { found.push(explanation) }
  }

  found.sort_by(explanation => (-explanation.margin(), explanation.moves.size))
  found
}

// Those that rename the file in `well`, in the order of `mistakes.candidates`.
pub fn Sheet.explanations(self, well: Well) -> List<Explanation> {
  claim every explanation in result { @is_sound(explanation, well) }

  mistakes.candidates(@shape, well, @entries.keys()).filter_map(mistake => @explain(mistake, well))
}

// Returns none unless the markers bear this mistake out, and it changes the label in `asked`.
pub fn Sheet.explain(self, mistake: Mistake, asked: Well) -> Explanation? {
  claim if result is some(explanation) {
    explanation.mistake == mistake and @is_sound(explanation, asked)
  }

  spare_names = @spare_names(mistake)
  var moves = List<Move>()
  for well, entry in @entries {
    invariant every move in moves { not _rest.has(move.well) and @is_right(mistake, move) }
    invariant every done, _ in @entries {
      _rest.has(done) or @keeps_name(mistake, done) or moves.any(move => move.well == done)
    }

    if not mistake.involves(well) { continue }
    match @outcome(mistake, well, entry, spare_names) {
      :stays => {}
      :moves(move) => moves.push(move)
      :refutes => return none
    }
  }

  explanation = Explanation { plate: @plate, mistake, moves }
  if explanation.margin() > 0 and moves.any(move => move.well == asked) {
    explanation
  } else {
    none
  }
}

// Whether it lists exactly the files that its mistake renames, including the one in `asked`, and
// confirms more names than it contradicts.
pub spec fn Sheet.is_sound(self, explanation: Explanation, asked: Well) -> Bool {
  Explanation { plate, mistake, moves } = explanation
  plate == @plate
    and explanation.expected_margin() > 0
    and moves.any(move => move.well == asked)
    and moves.all(move => @is_right(mistake, move))
    and every well, _ in @entries {
      @keeps_name(mistake, well) or moves.any(move => move.well == well)
    }
}

spec fn Sheet.is_right(self, mistake: Mistake, move: Move) -> Bool {
  @entries.get(move.well) is some(entry)
    and not @keeps_name(mistake, move.well)
    and @is_named_by(mistake, entry, move)
    and @is_safe(mistake, entry, move)
}

// The name on the file in the well that this one's sample came from.
spec fn Sheet.name_at_source(self, mistake: Mistake, well: Well) -> Name? {
  if mistake.source(@shape, well) is some(source) { @entries.get(source)?.sample } else { none }
}

spec fn Sheet.keeps_name(self, mistake: Mistake, well: Well) -> Bool {
  entry = @entries.get(well) else return true
  not mistake.involves(well)
    or @name_at_source(mistake, well) == entry.sample
    or (@name_at_source(mistake, well) is none and @supports(mistake, entry.profile, entry.sample))
}

// A file takes the name at its source. If there's none, it gets no name, or one that a shift left
// over and that the markers support.
spec fn Sheet.is_named_by(self, mistake: Mistake, entry: Entry, move: Move) -> Bool {
  if @name_at_source(mistake, move.well) is some(name) { return move.to == name }
  move.to is not some(name)
    or (@is_left_over(mistake, name) and @supports(mistake, entry.profile, name))
}

// Whether a shift took a sample of that name off the plate, or to a well that has no file.
spec fn Sheet.is_left_over(self, mistake: Mistake, name: Str) -> Bool {
  mistake is :shifted_row(row, offset) and any well, entry in @entries {
    well.row == row
      and entry.sample == name
      and not (@shape.well_at(row, well.column + offset) is some(target) and @entries.has(target))
  }
}

// A name that the markers support is only ever traded for another that they support, and a name is
// only called confirmed if they do.
spec fn Sheet.is_safe(self, mistake: Mistake, entry: Entry, move: Move) -> Bool {
  is_supported = move.to is some(name) and @supports(mistake, entry.profile, name)
  move.file == entry.file
    and move.from == entry.sample
    and (is_supported or not @supports(mistake, entry.profile, entry.sample))
    and (is_supported or move.finding is not :confirmed)
}

type Outcome = stays | moves(Move) | refutes

fn Sheet.outcome(self, mistake: Mistake, well: Well, entry: Entry, spare_names: [Name]) -> Outcome {
  proved require mistake.involves(well) and identical(@entries.get(well), some(entry))
  proved require every name in spare_names { @is_left_over(mistake, name) }
  claim if result is :moves(move) { move.well == well and @is_right(mistake, move) }
  claim (result is :stays) == @keeps_name(mistake, well)

  // A file only rules a mistake out if the name at its source would break rule 7.
  claim (result is :refutes)
    == (@name_at_source(mistake, well) is some(name)
      and @supports(mistake, entry.profile, entry.sample)
      and not @supports(mistake, entry.profile, name))

  source = mistake.source(@shape, well)
  planned = if source is some(other) { @entries.get(other)?.sample } else { none }
  if planned == entry.sample { return :stays }

  fits_now = @verdict(mistake, entry.profile, entry.sample) is :agrees

  // No file's name leads here, and the well may have been filled from its own sample.
  if fits_now and planned is none { return :stays }

  to = planned else @only_fitting(mistake, entry.profile, spare_names)
  verdict: Verdict = if to is some(name) {
    @verdict(mistake, entry.profile, name)
  } else {
    :too_few_markers
  }

  if fits_now and verdict is not :agrees { return :refutes }

  finding: Finding = match verdict {
    :agrees => if fits_now { :undecided } else { :confirmed }
    :disagrees => :contradicted
    :too_few_markers => :undecided
  }

  :moves(Move { well, file: entry.file, from: entry.sample, to, finding })
}

// The names that a shift leaves with no file. They may have been lost off the row's end or have
// wrapped around to its start, and only the markers can tell which.
fn Sheet.spare_names(self, mistake: Mistake) -> List<Name> {
  claim every name in result { @is_left_over(mistake, name) }

  :shifted_row(row, offset) = mistake else return []
  var spare = List<Name>()
  for well, entry in @entries {
    if well.row != row { continue }
    has_file = @shape.well_at(row, well.column + offset) is some(target) and @entries.has(target)
    if not has_file { spare.push_unique(entry.sample) }
  }

  spare
}

fn Sheet.only_fitting(self, mistake: Mistake, profile: Profile, choices: [Name]) -> Name? {
  claim if result is some(name) { choices.has(name) and @supports(mistake, profile, name) }

  fitting = choices.filter(name => @verdict(mistake, profile, name) is :agrees)
  if fitting.size == 1 { fitting[0] } else { none }
}

// Whether the markers support that name, going by the files that the mistake leaves alone.
spec fn Sheet.supports(self, mistake: Mistake, profile: Profile, sample: Str) -> Bool {
  @witnesses.get(sample) is some(witnesses)
    and witnesses.any(witness => witness.says(:agrees, mistake, profile))
    and not witnesses.any(witness => witness.says(:disagrees, mistake, profile))
}

spec fn Witness.says(self, verdict: Verdict, mistake: Mistake, profile: Profile) -> Bool {
  not (@well is some(well) and mistake.involves(well))
    and markers.expected_verdict(profile, @profile, @tolerance) == verdict
}

// The files that the mistake involves are all in doubt, so they aren't evidence for or against it.
fn Sheet.verdict(self, mistake: Mistake, profile: Profile, sample: Str) -> Verdict {
  claim (result is :agrees) == @supports(mistake, profile, sample)

  witnesses = @witnesses.get(sample) else panic("a sheet has the witnesses of each of its names")
  var found = Verdict.too_few_markers
  for at, witness in witnesses {
    invariant (found is :agrees)
      == witnesses[..at].any(seen => seen.says(:agrees, mistake, profile))

    if witness.well is some(well) and mistake.involves(well) { continue }
    match markers.verdict(profile, witness.profile, witness.tolerance) {
      :disagrees => return :disagrees
      :agrees => found = :agrees
      :too_few_markers => {}
    }
  }

  found
}
