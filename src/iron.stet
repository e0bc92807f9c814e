// Keeps iron stains out of recipes whose only iron is a trace in their clay. Iron has no margin, so
// nothing else stops a fit from using one as filler, and tinting a clear glaze.
import ./chemistry { formulas }

// The places of Fe2O3 and FeO in `formulas`.
pub const ferric: Int = formulas.find("Fe2O3") else panic("it's a known oxide")
pub const ferrous: Int = formulas.find("FeO") else panic("it's a known oxide")
