// The bytes of one node. A page takes memory only once it's written, so that a simulation can have
// many more bytes than the machine that it runs on. The other pages read as zeros.

const page_size = 4096

pub type Region { pages: Map<Int, List<u8>> = Map() }

pub fn Region.new() -> Region { Region {} }

pub fn Region.put(edit self, offset: Size, bytes: [u8]) {
  var done = 0
  while done < bytes.size {
    piece = piece_at(offset + done, bytes.size - done)
    edit page = @pages.get_or_insert_by(piece.page, () => List.filled(page_size, u8(0)))
    page[piece.start..piece.start + piece.size].copy_from(bytes[done..done + piece.size])
    done += piece.size
  }
}

pub fn Region.get(self, offset: Size, edit into: [u8]) {
  var done = 0
  while done < into.size {
    piece = piece_at(offset + done, into.size - done)
    edit target = into[done..done + piece.size]
    if @pages.get(piece.page) is some(page) {
      target.copy_from(page[piece.start..piece.start + piece.size])
    } else {
      target.fill(0)
    }

    done += piece.size
  }
}

// The part of a transfer that's in one page.
type Piece { page: Int, start: Int, size: Int }

fn piece_at(offset: Int, remaining: Int) -> Piece {
  start = offset % page_size
  Piece { page: offset / page_size, start, size: min(remaining, page_size - start) }
}
