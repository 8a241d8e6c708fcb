// A fragment's photograph, which catalogers add and everyone who is signed in may see.
import calls
import server/backend { After, Request, Staff, Tx }
import server/backend_uploads { SavedFile }
import server/http
import ../share/fragments { FragmentId }
import ./access
import ./pictures
import ./state { Photo, State, database }

pub type PhotoUpload = calls.Upload<10_000_000>

data NewPhoto { id: FragmentId, photo: PhotoUpload }

NewPhoto is backend_uploads.Change {
  fn save(self, _: Staff, edit db: State, edit tx: Tx, file: SavedFile) {
    _ = access.fragment(db, @id)
    if not file.is_picture() { fail not_a_picture() }
    db.photos.put(@id, Photo { file, added_at: tx.now })
  }
}

// It takes the place of any earlier one.
export mutation set(
  _: Staff,
  request: Request,
  id: FragmentId,
  photo: PhotoUpload,
) -> After<NewPhoto, ()> {
  run in background

  bytes = request.compute(() => pictures.stripped(photo.bytes)) else fail not_a_picture()
  After(NewPhoto { id, photo: calls.Upload { ..photo, bytes } })
}

fn not_a_picture() -> calls.CallError {
  calls.invalid(
    "That file is damaged, or isn't a picture that we take. Choose a JPEG, PNG, WebP or GIF."
  )
}

// `seen` is when the photograph that they saw was added, so a newer one isn't removed unseen.
export mutation remove(_: Staff, edit db: State, id: FragmentId, seen: calls.Seen<Moment?>) {
  seen.check_unchanged(db.photos.get(id)?.added_at)
  db.photos.remove(id)
}

pub fn send(caller: http.SignedIn<Text>, edit out: http.Stream, request: Request, id: FragmentId) {
  folder = database.upload_folder()
  backend_uploads.send(
    request,
    caller,
    database.state(),
    folder,
    edit out,
    (db, _) => file_of(db, id),
  )
}

// A cataloger's own name for the file may say where the fragment is kept.
pub fn file_of(db: State, id: FragmentId) -> SavedFile {
  file = db.photos.get(id)?.file else fail calls.not_found()
  SavedFile { ..file, name: file.media_type.replace("image/", "photograph.") }
}
