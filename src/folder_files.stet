// The files in the parents' folder. A Folder reads a file only by its case here, and looks for
// links among all the cases, so a new list is guarded like the others.
import ./sheet { Mistake, Row }

pub table File | file_name: Str {
  garments     | "garments.csv"
  sizes        | "sizes.csv"
  growth       | "growth.csv"
  seasons      | "seasons.csv"
  wanted       | "wanted.csv"
  opened       | "opened.txt"
  bought       | "bought.csv"
}

// The name goes in as data, so no link is followed out of the folder.
pub fn File.path_to_read(self, folder: Path) -> Path { "{folder}/{@file_name}" }

// The two paths that are saved have to be spelled out. Otherwise the compiler couldn't check them
// against package.stet, and a save wouldn't follow even a link within the folder.
pub fn path_to_save_opened(folder: Path) -> Path { "{folder}/opened.txt" }

pub fn path_to_save_bought(folder: Path) -> Path { "{folder}/bought.csv" }

expect path_to_save_opened("baby").display() == File.opened.path_to_read("baby").display()
expect path_to_save_bought("baby").display() == File.bought.path_to_read("baby").display()

pub fn File.decode(self, bytes: [u8]) -> Text { sheet.decode(@file_name, bytes) }

pub fn File.lines(self, text: Str) -> List<Str> { sheet.plain_lines(@file_name, text) }

pub fn File.rows(self, text: Str, columns: [Str]) -> List<Row> {
  sheet.rows(@file_name, text, columns)
}

// A mistake that's in no one line.
pub fn File.mistake(self, message: Str) -> Mistake { Mistake { file: @file_name, message } }
