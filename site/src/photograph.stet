// A fragment's photograph, and the buttons with which a cataloger changes it.
import calls
import uploads
import extra/zoomable { Zoomable }
import widgets/dialog
import /src/catalog { Record }
import /src/photos

// The address has the photograph's time, so that a new one replaces the one on the screen.
pub view Photograph(record: Record) {
  added_at = record.photo_added_at else return

  <figure class="photograph">
    <div class="cloth">
      <Zoomable label="Photograph of {record.details.number}">
        <img src="/photos/{record.id}?added={added_at.ms()}" alt={record.details.number}/>
      </Zoomable>
    </div>
    <figcaption class="muted">"Photograph of {record.details.number}"</figcaption>
  </figure>
}

pub view PhotographButtons(record: Record) {
  live decision = calls.deciding_on(record.photo_added_at)

  action upload(id: Int, file: File) {
    queue if running

    _ = await uploads.send(file, () => await Server.photos.set(id, file), group: "{id}")
  }

  action remove() {
    skip if running

    if await dialog.confirm("Remove this photograph?", accept: "Remove it", is_destructive: true) {
      await Server.photos.remove(record.id, @decision.seen)
    }
  }

  <div class="row">
    <uploads.FileButton
      accept="image/*"
      multiple={false}
      on.files={for file in value { upload(record.id, file) }}
    >
      if record.photo_added_at is none { "Add a photograph" } else { "Replace the photograph" }
    </uploads.FileButton>
    if record.photo_added_at is not none {
      <button class="ghost" on.click={remove()}>"Remove the photograph"</button>
    }
    <small class="muted">
      "Scholars get the picture alone, so check that no shelf label shows in it."
    </small>
  </div>
  <uploads.UploadList group="{record.id}"/>
}
