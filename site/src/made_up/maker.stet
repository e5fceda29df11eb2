// The crops, parts and suppliers of a made-up maker of combine harvesters.
import ../rules/catalog { Catalog, Crop, Lot, Part }

pub table MadeUpCrop | label: Str {
  wheat              | "Wheat"
  maize              | "Maize"
  soybeans           | "Soybeans"
  rice               | "Rice"
}

pub table Supplier | label: Str  | initials: Str {
  halden           | "Halden"    | "HA"
  korvik           | "Korvik"    | "KO"
  brandvold        | "Brandvold" | "BR"
  teslow           | "Teslow"    | "TE"
  marnex           | "Marnex"    | "MA"
  ostrow           | "Ostrow"    | "OS"
  velmar           | "Velmar"    | "VE"
  dunrow           | "Dunrow"    | "DU"
  ferrand          | "Ferrand"   | "FE"
  sundby           | "Sundby"    | "SU"
  pellin           | "Pellin"    | "PE"
  niemi            | "Niemi"     | "NI"
}

// Each part is bought from two suppliers at once, so neighbors on the line can have different lots.
pub table MadeUpPart | label: Str       | main_supplier: Supplier | second_supplier: Supplier {
  bearing            | "Rotor bearing"  | :halden                 | :korvik
  chain              | "Feeder chain"   | :brandvold              | :teslow
  pump               | "Hydraulic pump" | :marnex                 | :ostrow
  belt               | "Drive belt"     | :velmar                 | :dunrow
  knife              | "Knife drive"    | :ferrand                | :sundby
  injector           | "Fuel injector"  | :pellin                 | :niemi
}

pub const maker_catalog = Catalog {
  parts: MadeUpPart.all.map(part => part.label),
  crops: MadeUpCrop.all.map(crop => crop.label),
  suppliers: Supplier.all.map(supplier => supplier.label),
}

pub fn MadeUpCrop.in_catalog(self) -> Crop { Int(self) }

pub fn MadeUpPart.in_catalog(self) -> Part { Int(self) }

pub fn Supplier.lot(self, number: Int) -> Lot {
  Lot { code: "{@initials}-{number.zero_pad(2)}", supplier: @label }
}

expect Supplier.korvik.lot(7) == Lot { code: "KO-07", supplier: "Korvik" }
