// Finds the shapes of some streamers, as whatever tying them adds to a frame.
import ../art/sketch { Shape }
import ../art/stage { Scenery }
import ../history/cast { Subject }
import ./frame { Figure, Layer, Shot }
import ./ribbons

// `bare` is the same frame before they were tied.
pub data TiedFrame { layers: List<Layer>, bare: List<Layer> }

pub fn TiedFrame.new(scenery: [Scenery], shot: Shot, subjects: [Subject]) -> TiedFrame {
  bare = frame.compose(scenery, shot)
  var layers = copy bare
  for subject in subjects { ribbons.tie(edit layers, scenery, shot, subject) }
  TiedFrame { layers, bare }
}

// Layer 0 is the outermost lap that shows.
pub fn TiedFrame.added_to(self, layer: Int) -> List<Figure> {
  @layers[layer].figures[@bare[layer].figures.size..]
}

// The streamers' shapes in one layer, from the nearest length to the farthest.
pub fn TiedFrame.paper_in(self, layer: Int) -> List<Shape> {
  @added_to(layer)
    .sorted_by(figure => figure.paper?.tied_in else panic("this isn't part of a streamer"))
    .flat_map(figure => figure.shapes.value)
}

// Their shapes in all the layers, in the order that they're painted.
pub fn TiedFrame.paper(self) -> List<Shape> {
  var figures = List<Figure>()
  for layer in reverse 0..@layers.size { figures.append(@added_to(layer)) }
  figures.flat_map(figure => figure.shapes.value)
}
