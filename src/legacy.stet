// The older C code in legacy/. legacy.c answers the port by calling it.
import ./worklist { Transfer, Tray }

pub port Legacy {
  // Writes each transfer as one move, with one new tip, however large its volume is.
  write(empty_trays: [Tray], transfers: [Transfer]) readonly -> List<u8>
}
