import random

// There are comets here, and things from the garden and the pantry. None hints at a color.
const names = """
  Acorn Alder Arend Barley Basil Biela Biscuit Bobbin Bramble Brooks Button Caper Clove Cricket
  Crumb Dill Donati Drift Eddy Encke Fable Faye Fennel Fern Fig Finlay Flick Gale Gus Hale Halley
  Hazel Holmes Ikeya Ivy Jinx Juniper Kelp Kite Kopff Lark Lentil Lovejoy Lulin Mabel Minnow Miso
  Moss Nettle Nib Nori Olbers Olive Otto Pebble Pickle Pip Pons Quill Quince Reed Ripple Rook Sage
  Seki Sorrel Sprig Swift Tansy Tempel Thimble Tuttle Udon Una Vesper Wisp Wren Yarrow Yuzu Zephyr
  """

const all_names: List<Text> = names.replace("\n", " ").split(' ').list().map(name => "{name}")

// The build works this out, which is how the proof knows that no name is listed twice.
const is_alphabetical: Bool = are_in_order(all_names)

fn are_in_order(some_names: [Text]) -> Bool {
  every later, name in some_names {
    every earlier in 0..later { some_names[earlier] < name }
  }
}

// Returns different names, in alphabetical order.
pub fn draw_names(count: Size, seed: u64) -> List<Text> {
  claim are_in_order(result)

  prove is_alphabetical
  draw_from(all_names, count, seed)
}

fn draw_from(pool: [Text], count: Size, seed: u64) -> List<Text> {
  proved require are_in_order(pool)
  claim are_in_order(result) and result.size == min(count, pool.size)

  var rng = random.new(seed)
  rng.sample(pool, count).sorted()
}
