// A simulated drone, for the tests and for test/run.stet. It isn't part of the server. It's written
// from PROTOCOL.md, and shares no code with the server, so that each checks the other.
import sha256

pub type Xy = (Int, Int)

pub data Leg { to: Xy, spots: List<Xy> }

pub data Drone {
  pad_seconds: u16 = 180,
  capacity: Size = 1 << 30,
  start: Xy,
  legs: List<Leg>,
  tiles: Map<Xy, List<u8>> = Map(),
}

pub fn Drone.plan(self) -> List<u8> {
  var out = List<u8>()
  out.put_be16(@pad_seconds)
  out.put_be64(u64(@capacity))
  put_xy(edit out, @start)
  out.put_be16(u16(@legs.size))
  for leg in @legs {
    put_xy(edit out, leg.to)
    out.push(u8(leg.spots.size))
    for spot in leg.spots { put_xy(edit out, spot) }
  }

  out.put_be32(u32(@tiles.size))
  for tile, contents in @tiles {
    put_xy(edit out, tile)
    out.extend(edition(contents))
  }

  out
}

fn put_xy(edit out: List<u8>, xy: Xy) {
  out.put_be32(u32.wrap(xy.0))
  out.put_be32(u32.wrap(xy.1))
}

fn edition(contents: [u8]) -> List<u8> {
  concat([u32(contents.size).be_bytes(), sha256.sha256(contents)])
}
