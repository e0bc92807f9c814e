// The catalogs that scenes begin with. Every material in one is for sale, so adding a material can
// change the purchase that a scene expects.
import server/scenarios { Reply, TestClient }
import /src/main { with_server }
import /src/samples
import ./steps { log_in }

// A material's name is its code after `name_prefix`, so that a scene can tell which one is shown.
pub data Catalog { analyses: List<(Text, Text)>, name_prefix: Text = "Bag of " }

pub const real_minerals = Catalog { analyses: samples.analyses }

pub const silicas_and_whiting = Catalog {
  analyses: simplified(["silica", "flint", "quartz", "whiting"]),
  name_prefix: "",
}

pub const lead_and_frits = Catalog {
  analyses: simplified([
    "silica", "kaolin", "whiting", "soda-ash", "boron-frit", "old-frit", "litharge", "lead-glass",
  ]),
}

pub const chrome_lead_and_gum = Catalog {
  analyses: simplified([
    "silica", "kaolin", "whiting", "wollastonite", "chrome", "green-glass", "litharge",
    "lead-glass", "gum",
  ]),
}

pub const flint_and_gum = Catalog {
  analyses: simplified(["silica", "flint", "kaolin", "whiting", "wollastonite", "gum"]),
}

pub const metal_oxides = Catalog {
  analyses: simplified([
    "silica", "flint", "kaolin", "clay", "whiting", "gum", "cobalt", "litharge", "lead-glass",
    "red-iron", "crocus", "red-sand",
  ]),
  name_prefix: "",
}

// These are in round numbers, so that a scene's answers can be worked out by hand.
const simple_analyses: List<(Text, Text)> = [
  ("boron-frit", `{"SiO2":50,"B2O3":25,"CaO":25}`),
  ("chrome", `{"Cr2O3":100}`),
  ("clay", `{"SiO2":46,"Al2O3":39,"Fe2O3":0.4}`),
  ("cobalt", `{"CoO":63}`),
  ("crocus", `{"Fe2O3":100}`),
  ("flint", `{"SiO2":100}`),
  ("green-glass", `{"SiO2":97.8,"Cr2O3":2.2}`),
  ("gum", `{}`),
  ("kaolin", `{"SiO2":46,"Al2O3":39}`),
  ("lead-glass", `{"SiO2":50,"PbO":50}`),
  ("litharge", `{"PbO":100}`),
  ("old-frit", `{"SiO2":45,"B2O3":20,"Na2O":15,"PbO":20}`),
  ("quartz", `{"SiO2":100}`),
  ("red-iron", `{"Fe2O3":95}`),
  ("red-sand", `{"SiO2":90,"Fe2O3":10}`),
  ("silica", `{"SiO2":100}`),
  ("soda-ash", `{"Na2O":58}`),
  ("whiting", `{"CaO":56}`),
  ("wollastonite", `{"SiO2":52,"CaO":48}`),
]

fn simplified(codes: [Str]) -> List<(Text, Text)> {
  codes.map(code => simple_analyses.first_where(each => each.0 == code) else panic("no such code"))
}

pub fn enter(staff: TestClient, code: Str, oxides: Str, name_prefix: Str = "Bag of ") -> Reply {
  staff.put("/materials/{code}", "\{\"name\":\"{name_prefix}{code}\",\"oxides\":{oxides}}")
}

pub fn with_catalog(catalog: Catalog, scenario: fn()) {
  with_server(() => {
    supplier = log_in("supplier")
    for (code, oxides) in catalog.analyses {
      expect enter(supplier, code, oxides, catalog.name_prefix).status() == 201
    }

    scenario()
  })
}
