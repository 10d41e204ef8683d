import browser

// Excel needs the byte-order mark to read accents properly.
pub fn download_csv(name: Str, text: Str) { Files.download(File(["\u{feff}{text}"], name)) }
