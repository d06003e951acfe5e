// The example's tariff, for the other modules' tests.
import ./problems { File }
import ./tariff { Tariff }

pub const tariff_files: [(Str, [u8])] = embed "../example/tariff/"

pub fn table_text(file: File) -> Text {
  (_, bytes) = tariff_files.first_where(((name, _)) => name == "{file.name}.csv")
    else panic("the example has every table")
  bytes.utf8_lossy()
}

pub fn example_tariff() -> Tariff { Tariff.load(file => table_text(file)) }

// Returns the example's tariff, with more rows at the end of one table.
pub fn tariff_with(changed: File, rows: Str) -> Tariff {
  Tariff.load(file => if file == changed { table_text(file) + rows } else { table_text(file) })
}
