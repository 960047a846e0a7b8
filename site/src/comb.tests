import random
import ./almanac { comb_of }
import ./frame { Cell }
import ./honey { Honey }
import ./shapes { Shape }

pub fn random_comb(shape: Shape, seed: u32) -> Comb {
  var rng = random.new(seed)
  frame = shape.frame()
  cells = List.filled_by(frame.places.size, _ => Honey.all[rng.below(3)])
  Comb.of(frame, cells) else panic("there's honey for each cell")
}

test "a patch crosses paths, but not the queen's cell" {
  // In a small star, cells 0, 3, 6, 9, 12 and 15 surround the queen.
  comb = comb_of(:small_star, "cl l  cl l  hl l  hl l  cl l  hl l")
  expect comb.patch_at(0).sorted() == [0, 3]
  expect comb.patch_at(12) == [12]
  expect comb.patch_at(6).sorted() == [6, 9]
  expect comb.patch_at(1).size == 12
}

test "a comb needs honey in every cell" {
  expect Comb.of(Shape.small_star.frame(), [:clover]) is none
}

// Joins cells by how far apart they'd be drawn, so that it shares nothing with the real search.
fn plain_patch(comb: Comb, start: Cell) -> List<Cell> {
  centers = comb.frame.places.map(p => (F64(p.q) + F64(p.r) / 2.0, F64(p.r) * 0.866))
  var is_in = List.filled_by(centers.size, cell => cell == start), has_grown = true
  while has_grown {
    has_grown = false
    for a, (ax, ay) in centers {
      for b, (bx, by) in centers {
        is_near = (ax - bx) * (ax - bx) + (ay - by) * (ay - by) < 1.1
        if is_in[a] and not is_in[b] and is_near and comb.cells[a] == comb.cells[b] {
          (is_in[b], has_grown) = (true, true)
        }
      }
    }
  }

  List.filled_by(centers.size, cell => Size(cell)).filter(cell => is_in[cell])
}

test "the patches are those that the eye would see, and have each cell once" (
  shape: Shape,
  seed: u32,
) {
  comb = random_comb(shape, seed)
  patches = comb.patches()
  for patch in patches { expect patch.sorted() == plain_patch(comb, patch[0]) }
  expect patches.flat_map(patch => patch).sorted()
    == List.filled_by(comb.cells.size, at => Size(at))
}

test "honey closes up along its own path, and the blossom fills in behind it" {
  before = comb_of(:small_wheel, "clh  chl  lhl  lll  hlh  lcl")
  after = before.repacked([0, 3, 7, 9, 10, 11], :clover)
  expect after == comb_of(:small_wheel, "lhc  hlc  llc  ccc  hlh  lcl")
}

test "a harvest loses just its patch, and gains as much of the blossom" (
  shape: Shape,
  seed: u32,
  blossom: Honey,
) {
  before = random_comb(shape, seed)
  for patch in before.patches() {
    after = before.repacked(patch, blossom)
    for kind in Honey.all {
      lost = if kind == before.cells[patch[0]] { patch.size } else { 0 }
      gained = if kind == blossom { patch.size } else { 0 }
      expect after.cells.count(it => it == kind)
        == before.cells.count(it => it == kind) - lost + gained
    }
  }
}
