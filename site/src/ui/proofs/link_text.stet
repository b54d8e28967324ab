// The working for the proofs about links. None of this is built into the page.
part of link

spec fn written(skin: [u8], name: [u8], story: [u8]) -> [u8] {
  body = skin + "-" + name + "-" + story
  body + "-" + signed_decimal(crc.crc32_of(0, body))
}

proof fn letter_reads_back(entry: Entry) {
  claim entry_for(letter_for(entry)) == entry and letter_for(entry) != '-'
}

proof fn letters_read_back(told: [Entry]) {
  claim told.map(letter_for).filter_map(entry_for) == told
  claim not told.map(letter_for).has('-')

  last = told.last() else return
  letter_reads_back(last)
  letters_read_back(told[..told.size - 1])
}

proof fn fields_have_no_dash(profile: Profile, told: [Entry]) {
  claim not profile.skin.name.has('-')
  claim not codec.hex_of(profile.typed_name).has('-')
  claim not told.map(letter_for).has('-')

  codec.hex_digits_match_bytes(profile.typed_name)
}

proof fn written_splits(skin: [u8], name: [u8], story: [u8]) {
  require not skin.has('-'), not name.has('-'), not story.has('-')
  claim written(skin, name, story).parts('-') is [a, b, c, _]
    and a == skin
    and b == name
    and c == story
}

// If one link begins another, they have the same fields, and so the same checksum too.
proof fn only_the_whole_is_written(skin: [u8], name: [u8], story: [u8], a: [u8], b: [u8], c: [u8]) {
  require not skin.has('-'), not name.has('-'), not story.has('-')
  require not a.has('-'), not b.has('-'), not c.has('-')
  claim if written(a, b, c).is_prefix_of(written(skin, name, story)) {
    a == skin and b == name and c == story
  }
}
