// Residuals for the tests of the report and of the saved file.
import ../fitting/residuals { Distance, Residual }

pub fn residual_named(id: Str, is_outlier: Bool = false) -> Residual {
  Residual { id, x: 0.003, y: -0.004, z: 0, length: 0.005, is_outlier }
}

const id_pieces: List<Text> = ["A", "Å", ",", `"`, "a b", "-1", "=", "OUTLIER", "W".repeat(41)]

// The id is two awkward pieces, and may be padded to any width. The numbers are in tenths of a
// millimetre.
pub data DrawnRow { pieces: [u8; 2], padding: u8, parts: [i32; 3], length: u32, is_outlier: Bool }

pub fn DrawnRow.residual(self) -> Residual {
  Residual {
    id: @pieces.map(piece => id_pieces[Int(piece) % id_pieces.size]).join("")
      + "n".repeat(Int(@padding)),
    x: Distance.units(Int(@parts[0])),
    y: Distance.units(Int(@parts[1])),
    z: Distance.units(Int(@parts[2])),
    length: Distance.units(Int(@length)),
    is_outlier: @is_outlier,
  }
}
