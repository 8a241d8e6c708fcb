import codec
import test_tabs { css }
import server/scenarios { anonymous }
import ./catalog
import ./main { play }
import ./helpers/accounts { joined }
import ./helpers/desks { open_desk }
import ./helpers/pages { pick }
import ./helpers/photographs {
  Annotated, Format, add_photo, clay_jpeg, large_png, one_pixel, png_chunk, progressive_jpeg,
  with_bit_flipped,
}

test "only a cataloger adds a photograph, and only those who are signed in see it" with scenarios {
  play(() => {
    (zainab, ann) = (open_desk(1), joined("ann"))
    expect add_photo(ann, 1) fails e and e.kind is :forbidden
    expect add_photo(zainab, 2) fails e and e.kind is :not_found
    expect add_photo(zainab, 1, bytes: "<svg/>") fails e and e.message.contains("Choose a JPEG")
    expect ann.get("/photos/1").status() == 404
    add_photo(zainab, 1)
    expect ann.get("/photos/1").status() == 200 and anonymous().get("/photos/1").status() == 401
  })
}

test "a photograph doesn't tell a scholar where it was taken" with scenarios {
  play(() => {
    xmp = "http://ns.adobe.com/xap/1.0/\u{0}<exif:GPSLatitude>33,19.7N</exif:GPSLatitude>"
    header: List<u8> = [0xFF, 0xD8, 0xFF, 0xE1, 0, u8(xmp.size + 2)]
    add_photo(open_desk(1), 1, bytes: concat([header, xmp, clay_jpeg[2..]]))
    sent = joined("ann").get("/photos/1")
    expect sent.status() == 200 and not sent.bytes().contains("33,19.7N")
  })
}

test "a scholar isn't sent the thumbnail in a JPEG's header" with scenarios {
  play(() => {
    header = codec.from_hex("ffd8ffe0001c4a46494600010100000100010202") else never
    add_photo(open_desk(1), 1, bytes: concat([header, "SHELF CAB 12", clay_jpeg[20..]]))
    sent = joined("ann").get("/photos/1")
    expect not sent.bytes().contains("SHELF CAB 12") and sent.bytes() == clay_jpeg
  })
}

test "a photograph's name doesn't tell a scholar where its fragment is kept" with scenarios {
  play(() => {
    add_photo(open_desk(1), 1, name: "vault-3-drawer-9.png")
    sent = joined("ann").get("/photos/1")
    expect sent.status() == 200 and not sent.header_text.contains("drawer")
  })
}

test "a scholar is sent the picture, and nothing else of its file" (upload: Annotated)
    with scenarios {
  set_time_limit(5m)
  play(() => {
    (zainab, ann) = (open_desk(1), joined("ann"))
    add_photo(
      zainab,
      1,
      bytes: upload.bytes(),
      name: "{codec.hex(upload.note.first_bytes(20))}.jpg",
    )
    sent = ann.get("/photos/1")
    expect sent.bytes() == upload.format.sample()
    expect sent.header("content-disposition").contains(`"photograph.` + upload.format.name + `"`)
  })
}

test "a photograph may have up to 10 MB" with scenarios {
  set_time_limit(2m)
  play(() => {
    zainab = open_desk(1)

    // The bulk is a chunk of pixels, since anything else would be stripped.
    small = one_pixel()
    (end, bulk_size) = (small.size - 12, 10_000_000 - small.size - 12)
    bulk = png_chunk("IDAT", List.filled(bulk_size, u8(0)))
    add_photo(zainab, 1, bytes: concat([small[..end], bulk, small[end..]]))
    expect zainab.send(Server.catalog.record(1)).photo_added_at is not none
    expect zainab.get("/photos/1").bytes().size == 10_000_000
  })
}

test "a newer photograph isn't removed by someone who saw an older one" with scenarios {
  play(() => {
    zainab = open_desk(1)
    add_photo(zainab, 1)
    seen = calls.Seen.of(zainab.send(Server.catalog.record(1)).photo_added_at)
    scenarios.wait(1s)
    add_photo(zainab, 1)
    expect zainab.send(Server.photos.remove(1, seen)) fails e and e.code == "changed_elsewhere"
  })
}

test "a photograph shows as a scholar compares two pieces, until it's removed"
    with scenarios, test_tabs {
  play(() => {
    desk = open_desk(2).open_tab("/fragments/2")
    desk.add_file("obverse.png", "image/png", one_pixel())
    desk.type(css("input[type=file]"), "obverse.png")
    expect test_tabs.becomes_true(10s, () => desk.is_visible("Replace the photograph"))

    study = joined("ann").open_tab("/ask?one=1")
    pick(study, "Second fragment", "IM 2", "A")
    expect study.texts(css(".photograph figcaption")) == ["Photograph of IM 2"]
    desk.click("Remove the photograph")
    desk.click("Remove it")
    expect test_tabs.becomes_true(15s, () => study.count(css(".photograph")) == 0)
  })
}

// ## Damage

fn damaged_files() -> List<List<u8>> {
  png = Format.png.sample()
  scan_at = clay_jpeg.find_bytes([0xFF, 0xDA]) else panic("it has a scan")
  [
    with_bit_flipped(png, 19),
    with_bit_flipped(large_png, large_png.size / 2),
    concat([png[..8], png[png.size - 12..]]),
    [0xFF, 0xD8, 0xFF, 0xD9],
    concat([clay_jpeg[..scan_at], [0xFF, 0xD9]]),
    concat(["RIFF", [4, 0, 0, 0], "WEBP"]),
    concat([Format.gif.sample()[..19], ";"]),
  ]
}

test "a damaged photograph is refused, and the good one stays" with scenarios {
  damaged = each(damaged_files())
  play(() => {
    (zainab, ann) = (open_desk(1), joined("ann"))
    add_photo(zainab, 1, bytes: clay_jpeg)
    expect add_photo(zainab, 1, bytes: damaged) fails e and e.message.contains("is damaged")
    expect ann.get("/photos/1").bytes() == clay_jpeg
  })
}

test "a sound picture of each kind takes the place of the one before" with scenarios {
  play(() => {
    (zainab, ann) = (open_desk(1), joined("ann"))
    for sound in Format.all.map(it => it.sample()) + [large_png, progressive_jpeg] {
      add_photo(zainab, 1, bytes: sound)
      expect ann.get("/photos/1").bytes() == sound
    }
  })
}

test "the page says that a photograph is damaged" with scenarios, test_tabs {
  play(() => {
    zainab = open_desk(1)
    add_photo(zainab, 1)
    tab = zainab.open_tab("/fragments/1")
    tab.add_file("reverse.png", "image/png", damaged_files()[0])
    tab.type(css("input[type=file]"), "reverse.png")
    expect test_tabs.becomes_true(10s, () => tab.has_text(css(".uploads"), "is damaged"))
    expect tab.count(css(".photograph")) == 1
  })
}
