// The margin that a close substitute keeps in each colorant.
import server/scenarios
import /src/chemistry { Basis, Percent }
import /src/samples
import ./catalogs { chrome_lead_and_gum, enter, with_catalog }
import ./replies { advice }
import ./steps { green_glaze, log_in, rework_for, sign_up_on }

test "a glaze isn't close without its colorant, whatever the tolerance" with scenarios {
  basis = each(Basis.all)
  with_catalog(chrome_lead_and_gum, () => {
    (supplier, ann, shelf) =
      (log_in("supplier"), sign_up_on(basis, "ann"), ["silica", "kaolin", "whiting"])
    for formula in samples.colorants {
      _ = enter(supplier, "chrome", "\{\"{formula}\":100}")
      expect advice(rework_for(ann, green_glaze(), shelf)) == "exact after buying chrome"

      shown = rework_for(ann, green_glaze(), shelf, tolerance: 100)
      expect advice(shown) == "exact after buying chrome"
      expect shown.text_at("substitute.oxides.3.oxide") == formula
      expect shown.json_at("substitute.oxides.3.within") == "false"
      note = shown.text_at("note")
      expect note.contains("isn't close") and note.contains("{formula} is low")
      expect not note.contains("outside your tolerance")
    }

    _ = enter(supplier, "chrome", `{"Fe2O3":100}`)
    expect advice(rework_for(ann, green_glaze(), shelf)) == "close"
  })
}

test "a colorant may be just at its margin, up or down" with scenarios {
  basis = each(Basis.all)
  with_catalog(chrome_lead_and_gum, () => {
    (supplier, ann) = (log_in("supplier"), sign_up_on(basis, "ann"))
    cases: List<(Int, Percent, Percent, Bool)> = [
      (20, 2.2, 0.5, true),
      (20, 1.8, 0.5, true),
      (20, 2.21, 0.5, false),
      (20, 1.79, 0.5, false),
      (20, 2.2, 0.19, false),
      (0, 0.06, 0.5, true),
      (0, 0.07, 0.5, false),
    ]

    for (chrome, in_glass, tolerance, is_close) in cases {
      _ = enter(supplier, "green-glass", "\{\"SiO2\":{100 - in_glass},\"Cr2O3\":{in_glass}}")
      lines = [("silica", 1_000 - chrome), ("chrome", chrome)].filter(line => line.1 > 0)
      shown = rework_for(ann, lines, ["green-glass"], tolerance)
      expect (advice(shown) == "close") == is_close
      expect shown.json_at("search_cut_short") == "false"
    }
  })
}
