// Measurements across a page.

pub data Extent { left: F64, right: F64 }

pub fn Extent.middle(self) -> F64 { (@left + @right) / 2.0 }

pub fn Extent.width(self) -> F64 { @right - @left }

pub fn Extent.joined(self, other: Extent) -> Extent {
  Extent { left: min(@left, other.left), right: max(@right, other.right) }
}

pub fn median(take values: List<F64>) -> F64? {
  values.sort_by(value => value)
  values.get(values.size / 2)
}
