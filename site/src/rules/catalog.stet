// The parts, crops, suppliers and lots that a fleet's records name.

pub const max_parts = 12
pub const max_crops = 8

// A part or a crop is known by its place in its fleet's catalog.
pub type Part = Int where 0 <= it < max_parts
pub type Crop = Int where 0 <= it < max_crops

pub fn every_crop() -> List<Crop> { [0, 1, 2, 3, 4, 5, 6, 7] }

claim every_crop().size == max_crops

pub data Catalog { parts: List<Text>, crops: List<Text>, suppliers: List<Text> }
  where 1 <= parts.size <= max_parts and crops.size <= max_crops

// A lot is one delivery of a part from one supplier.
pub data Lot { code: Text, supplier: Text }
