// The stored data, and the rules that it follows. Rows are kept in memory, and each change is
// synced to a log on disk before its response is sent.
import server/attachments
import server/saved_state { Tx }
import server/store
import ./grid { Grid, Well }
import ./markers { Profile }
import ./names { Name }

// What a technician sent, which never changes.
pub data Upload {
  contents: attachments.File,
  plate: Name,
  well: Well,
  sample: Name,
  profile: Frozen<Profile>,
  by: Text,  // an account's id
  at: Moment,
}

pub data SampleFile { upload: Upload }

pub data FileIndexes { plate: store.Index<Text>, well: store.Index<(Text, Well)> }

pub FileIndexes is store.Indexes<Text, SampleFile> {
  fn add_keys(edit self, _id: Text, file: SampleFile) {
    @plate.add(file.upload.plate)
    @well.add_unique((file.upload.plate, file.upload.well))
  }
}

pub type State {
  pub plates: store.Table<Text, Grid> = store.Table(),  // by name
  pub files: store.Table<Text, SampleFile, store.InMemory, FileIndexes> = store.Table(),
}

pub State is store.Tables

pub const database = saved_state.Database<State>.new()

pub State is saved_state.Stored {
  keeps_members = true
  keeps_files = true

  // This runs after every change, whichever route made it. If a rule is broken, nothing is saved.
  fn rules(before: State, after: State, edit tx: Tx) {
    State { plates, files } = after  // A new table won't compile until it's listed here.

    tx.guard_rule("a plate keeps its shape", plates.all_old_rows(before.plates, _ => false))

    uploads_kept = files.all_changes(before.files, (_, old_file, new_file) => {
      was = old_file else return true
      new_file is some(file) and file.upload == was.upload
    })

    tx.guard_rule("an upload is never changed or removed", uploads_kept)
  }
}
