// The crops, parts and suppliers of a made-up maker of combine harvesters.

pub table Crop | label: Str {
  wheat        | "Wheat"
  maize        | "Maize"
  soybeans     | "Soybeans"
  rice         | "Rice"
}

pub table Supplier | label: Str  | initials: Str {
  halden           | "Halden"    | "HA"
  korvik           | "Korvik"    | "KO"
  brandvold        | "Brandvold" | "BR"
  teslow           | "Teslow"    | "TE"
  marnex           | "Marnex"    | "MA"
  ostrow           | "Ostrow"    | "OS"
  velmar           | "Velmar"    | "VE"
  dunrow           | "Dunrow"    | "DU"
  ferrand          | "Ferrand"   | "FE"
  sundby           | "Sundby"    | "SU"
  pellin           | "Pellin"    | "PE"
  niemi            | "Niemi"     | "NI"
}

// Each part is bought from two suppliers at once, so neighbors on the line can have different lots.
pub table Part | label: Str       | main_supplier: Supplier | second_supplier: Supplier {
  bearing      | "Rotor bearing"  | :halden                 | :korvik
  chain        | "Feeder chain"   | :brandvold              | :teslow
  pump         | "Hydraulic pump" | :marnex                 | :ostrow
  belt         | "Drive belt"     | :velmar                 | :dunrow
  knife        | "Knife drive"    | :ferrand                | :sundby
  injector     | "Fuel injector"  | :pellin                 | :niemi
}

pub const part_count = 6

claim Part.all.size == part_count

// A lot is one delivery of a part from one supplier.
pub data Lot { supplier: Supplier, number: Size }

pub fn Lot.code(self) -> Text { "{@supplier.initials}-{@number.zero_pad(2)}" }

expect Lot { supplier: :korvik, number: 7 }.code() == "KO-07"
