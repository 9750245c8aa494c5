// The two parties to a partnership. The grower is the farmer who owns the land.
pub type Side = grower | mill

pub table Side.other(self) -> Side {
  :grower => :mill
  :mill   => :grower
}

claim every side: Side { side.other() != side }
