test "it holds back just what std takes for part of a character" {
  edges: List<u8> = [0x7f, 0x80, 0x8f, 0x90, 0x9f, 0xa0, 0xbf, 0xc0, 0xc2, 0xe0, 0xf4]
  for first in 0..=0xff {
    for second in edges {
      for third in edges {
        bytes = [u8(first), second, third]
        for size in 0..=3 {
          expect whole_size(bytes[..size]) == bytes[..size].trim_partial_char().size
        }
      }
    }
  }
}
