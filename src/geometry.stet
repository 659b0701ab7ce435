// Measurements across a page.

// These are in letter heights. A column's edge may be off by `slack`, and its labels may be
// indented by `indent` either way.
pub const slack = 0.3
pub const indent = 3.0

// How far apart two positions may be, and still be the same for the rules on headings and wrapped
// rows. It's half a letter's height.
pub data Leeway { distance: F64 }

pub fn Leeway.new(letter_height: F64) -> Leeway { Leeway { distance: letter_height / 2.0 } }

pub fn Leeway.is_same(self, position: F64, other: F64) -> Bool {
  (position - other).abs() <= @distance
}

pub fn Leeway.is_right_of(self, position: F64, other: F64) -> Bool { position - other > @distance }

pub data Extent { left: F64, right: F64 }

pub fn Extent.middle(self) -> F64 { (@left + @right) / 2.0 }

pub fn Extent.width(self) -> F64 { @right - @left }

pub fn Extent.joined(self, other: Extent) -> Extent {
  Extent { left: min(@left, other.left), right: max(@right, other.right) }
}

pub fn Extent.overlaps(self, other: Extent) -> Bool { @left < other.right and other.left < @right }

pub fn median(take values: List<F64>) -> F64? {
  values.sort_by(value => value)
  values.get(values.size / 2)
}

pub type Edge = left | middle | right

pub fn Extent.at(self, edge: Edge) -> F64 {
  match edge {
    :left => @left
    :middle => @middle()
    :right => @right
  }
}

// The line down the page that a column's contents are set against.
pub data Guide { edge: Edge, at: F64 }

pub fn Guide.distance(self, extent: Extent) -> F64 { (extent.at(@edge) - @at).abs() }

// Returns the guide that the most extents follow. A tie goes to the right for figures, and to the
// left for text.
pub fn usual_guide(extents: [Extent], are_figures: Bool, tolerance: F64) -> Guide? {
  edges: [Edge; 3] = if are_figures { [:right, :left, :middle] } else { [:left, :right, :middle] }
  guides =
    edges.filter_map(edge => Guide { edge, at: try median(extents.map(each => each.at(edge))) })
  guides.min_by(guide => extents.count(extent => guide.distance(extent) > tolerance))
}
