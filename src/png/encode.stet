// Writes a picture as a PNG file with 8-bit red, green and blue.
import crc
import ../picture { Picture }
import ./deflate { deflate }
import ./filters { Filter }

pub const signature: [u8; 8] = [0x89, 'P', 'N', 'G', '\r', '\n', 0x1a, '\n']

pub fn encode(picture: Picture) -> List<u8> {
  var header = List<u8>()
  header.put_be32(u32(picture.width))
  header.put_be32(u32(picture.height))
  header.extend([8, 2, 0, 0, 0])

  var file = copy signature[..]
  put_chunk("IHDR", header, edit file)
  for piece in deflate(filtered(picture)).chunks(1 << 20) { put_chunk("IDAT", piece, edit file) }
  put_chunk("IEND", [], edit file)
  file
}

fn filtered(picture: Picture) -> List<u8> {
  size = 3 * picture.width
  zeros = List.filled(size, u8(0))
  var lines = List.filled((1 + size) * picture.height, u8(0))
  lines.parallel_chunks(1 + size, (first, edit line) => {
    start = first / (1 + size) * size
    above = if start == 0 { zeros[..] } else { picture.rgb[start - size..start] }
    line[0] = u8(Int(Filter.paeth))
    filters.apply_paeth(picture.rgb[start..start + size], above, edit line[1..])
  })

  lines
}

pub fn put_chunk(kind: [u8], body: [u8], edit file: List<u8>) {
  file.put_be32(u32(body.size))
  file.extend(kind)
  file.extend(body)
  file.put_be32(crc.crc32(crc.crc32(0, kind), body))
}
