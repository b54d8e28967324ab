// The working for the proofs about links. None of this is built into the page.
part of link

spec fn written(skin: [u8], name: [u8], story: [u8]) -> [u8] {
  body = skin + "-" + name + "-" + story
  body + "-" + signed_decimal(crc.crc32_of(0, body))
}

proof fn letter_reads_back(entry: Entry) {
  claim entry_for(letter_for(entry)) == entry and letter_for(entry) != '-'
}

proof fn letters_read_back(told: [Entry]) {
  claim told.map(letter_for).filter_map(entry_for) == told
  claim not told.map(letter_for).has('-')

  last = told.last() else return
  letter_reads_back(last)
  letters_read_back(told[..told.size - 1])
}

proof fn fields_have_no_dash(profile: Profile, told: [Entry]) {
  claim not profile.skin.name.has('-')
  claim not codec.hex_of(profile.typed_name).has('-')
  claim not told.map(letter_for).has('-')

  codec.hex_digits_match_bytes(profile.typed_name)
  letters_read_back(told)
}

proof fn written_splits(skin: [u8], name: [u8], story: [u8]) {
  require not skin.has('-'), not name.has('-'), not story.has('-')
  claim written(skin, name, story).parts('-') is [a, b, c, _]
    and a == skin
    and b == name
    and c == story

  body = skin + "-" + name + "-" + story
  parts_join(skin, '-', name)
  parts_join(skin + "-" + name, '-', story)
  parts_join(body, '-', signed_decimal(crc.crc32_of(0, body)))
}

// If one link begins another, they have the same fields, and so the same checksum too.
proof fn only_the_whole_is_written(skin: [u8], name: [u8], story: [u8], a: [u8], b: [u8], c: [u8]) {
  require not skin.has('-'), not name.has('-'), not story.has('-')
  require not a.has('-'), not b.has('-'), not c.has('-')
  claim if written(a, b, c).is_prefix_of(written(skin, name, story)) {
    a == skin and b == name and c == story
  }

  sum = signed_decimal(crc.crc32_of(0, skin + "-" + name + "-" + story))
  other = signed_decimal(crc.crc32_of(0, a + "-" + b + "-" + c))
  same_first_field(skin, name + "-" + story + "-" + sum, a, b + "-" + c + "-" + other)
  same_first_field(name, story + "-" + sum, b, c + "-" + other)
  same_first_field(story, sum, c, other)
}

proof fn same_first_field(field: [u8], rest: [u8], other: [u8], other_rest: [u8]) {
  require not field.has('-'), not other.has('-')
  claim if (other + "-" + other_rest).is_prefix_of(field + "-" + rest) {
    other == field and other_rest.is_prefix_of(rest)
  }

  (whole, start) = (field + "-" + rest, other + "-" + other_rest)
  if not start.is_prefix_of(whole) { return }

  // Both cuts are at the first dash of the same text.
  prove whole == other + "-" + (other_rest + whole[start.size..])
  cut_join(field, '-', rest)
  cut_join(other, '-', other_rest + whole[start.size..])
}
