import random { Rng }

// There are comets here, and things from the garden and the pantry. None hints at a color.
const names = """
  Acorn Alder Arend Barley Basil Biela Biscuit Bobbin Bramble Brooks Button Caper Clove Cricket
  Crumb Dill Donati Drift Eddy Encke Fable Faye Fennel Fern Fig Finlay Flick Gale Gus Hale Halley
  Hazel Holmes Ikeya Ivy Jinx Juniper Kelp Kite Kopff Lark Lentil Lovejoy Lulin Mabel Minnow Miso
  Moss Nettle Nib Nori Olbers Olive Otto Pebble Pickle Pip Pons Quill Quince Reed Ripple Rook Sage
  Seki Sorrel Sprig Swift Tansy Tempel Thimble Tuttle Udon Una Vesper Wisp Wren Yarrow Yuzu Zephyr
  """

// Returns different names, in alphabetical order.
pub fn draw_names(count: Size, edit rng: Rng) -> List<Text> {
  all = names.replace("\n", " ").split(' ').list()
  rng.sample(all, count).sorted().map(name => "{name}")
}
