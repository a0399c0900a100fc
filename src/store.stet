// Keeps a database in a folder, as one file: a signature, a checksum, and the encoded Database.
//
// A change replaces the whole file by a rename. So it happens completely or not at all, and a
// reader needs no lock.
import bytes
import crc
import io
import ./database { Database }
import ./problem { Problem }

const signature: Str = "fewest database 1\n"

fn file_in(folder: Path) -> Path { "{folder}/database" }

fn encode(database: Database) -> List<u8> {
  body = bytes.encode(database)
  concat([signature, crc.crc64(0, body).be_bytes(), body])
}

fn decode(contents: [u8]) -> Database? {
  rest = try contents.strip_prefix(signature)
  checksum = try rest.be64(0)
  body = rest[8..]
  if crc.crc64(0, body) != checksum { return none }
  bytes.try_decode<Database>(body)
}

fn database_in(contents: [u8]) -> Database {
  decode(contents) else fail Problem.storage("the database is damaged, or is from a later version")
}

fn no_database(folder: Path) -> Problem {
  :invalid("{folder.display()} has no database. The command init makes one")
}

fn problem_with(folder: Path, error: io.Error) -> Problem {
  if error.reason is :missing { no_database(folder) } else { :storage("{error}") }
}

// A save can fail after the new file has taken its place, and the error doesn't say whether it has.
fn failed_save(error: io.Error) -> Problem {
  :storage("the change may or may not have been saved: {error}")
}

pub fn create(folder: Path) {
  // It can't replace a database that's already there.
  claim never uses files except [io.make_folders, io.save_new]

  io.make_folders(folder) catch error { fail Problem.storage("{error}") }
  io.save_new(file_in(folder), encode(Database.empty())) catch error {
    if error.reason is :exists { fail Problem.refused("{folder.display()} is already in use") }
    fail failed_save(error)
  }
}

pub fn load(folder: Path) -> Database {
  contents = io.read(file_in(folder)) catch error { fail problem_with(folder, error) }
  database_in(contents)
}

// Applies a change while other writers wait, and returns its report once it's on the disk. If the
// change fails, nothing is saved.
pub fn update(folder: Path, change: pure fn(edit Database) -> Text fails Problem) -> Text {
  var report = "", is_saving = false
  io.update(file_in(folder), contents => {
    var database = database_in(contents else fail no_database(folder))
    report = change(edit database)
    is_saving = true
    encode(database)
  }) catch io.Error(error) {
    fail if is_saving { failed_save(error) } else { problem_with(folder, error) }
  }

  report
}
