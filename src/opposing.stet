// Counts the quarantined files on other plates that back the names which a suggestion would change.
import ./explaining { Explanation, Move }
import ./markers { Profile, Tolerance }
import ./names { Name }
import ./quarantine
import ./state { State }

// Whether the file `id` is in quarantine on another plate, has the present name of a file that the
// explanation renames, and agrees with that file.
pub spec fn opposes(state: State, id: Text, explanation: Explanation) -> Bool {
  state.files.row(id) is some(other)
    and other.label is :quarantined(name)
    and other.upload.plate != explanation.plate
    and explanation.moves.any(
      move => move.from == name
        and state.files.row(move.file) is some(renamed)
        and markers.expected_verdict(
          renamed.upload.profile,
          other.upload.profile,
          state.expected_tolerance(name),
        ) is :agrees
    )
}

// `tolerance` is its sample's.
pub data QuarantinedFile {
  id: Text,
  sample: Name,
  plate: Text,
  profile: Frozen<Profile>,
  tolerance: Tolerance,
}

spec fn QuarantinedFile.is_stored(self, state: State) -> Bool {
  state.files.row(@id) is some(file)
    and file.label == :quarantined(@sample)
    and file.upload.plate == @plate
    and file.upload.profile == @profile
    and @tolerance == state.expected_tolerance(@sample)
}

// Whether it has every file that opposes one of the explanations, and none twice.
pub spec fn is_complete(
  quarantined: [QuarantinedFile],
  state: State,
  explanations: [Explanation],
) -> Bool {
  (every explanation in explanations {
    every id: Text {
      if opposes(state, id, explanation) { quarantined.any(file => file.id == id) }
    }
  })
    and every j in 0..quarantined.size {
      every i in 0..j { quarantined[i].id != quarantined[j].id }
    }
}

// A reply can have a suggestion for each well, so the files are read once for all of them.
pub fn gather(state: State, explanations: [Explanation]) -> List<QuarantinedFile> {
  claim result.all(file => file.is_stored(state))
  claim is_complete(result, state, explanations)

  samples = Set.of(explanations.flat_map(explanation => explanation.moves.map(move => move.from)))
  quarantine.files_on(state, :quarantined, samples).map(id => quarantined_file(state, id))
}

fn quarantined_file(state: State, id: Text) -> QuarantinedFile {
  claim result.id == id and result.is_stored(state)

  file = state.files.get(id) else panic("files are never removed")
  :quarantined(sample) = file.label else panic("it was just found in quarantine")
  QuarantinedFile {
    id,
    sample,
    plate: file.upload.plate,
    profile: file.upload.profile,
    tolerance: state.tolerance_of(sample),
  }
}

pub fn count(state: State, quarantined: [QuarantinedFile], explanation: Explanation) -> Size {
  proved require quarantined.all(file => file.is_stored(state))
  claim result == quarantined.count(file => opposes(state, file.id, explanation))

  renamed = explanation.moves.map(move => (move.from, profile_of(state, move)))
  quarantined.count(
    file => file.plate != explanation.plate and renamed.any(((name, profile)) => {
      name == file.sample and markers.verdict(profile, file.profile, file.tolerance) is :agrees
    })
  )
}

fn profile_of(state: State, move: Move) -> Frozen<Profile> {
  claim state.files.row(move.file) is some(file) and file.upload.profile == result

  state.files.read(move.file, file => file.upload.profile) else panic("a move is of a stored file")
}
