// Which rules this build plays by.
import fnv

// This is worked out as the page is built, so there's no version number to forget.
pub const fingerprint: Text = fingerprint_of(files)

const files: [(Str, Str)] = embed "rules/"

fn fingerprint_of(folder: [(Str, Str)]) -> Text {
  sources = folder.filter(((name, _)) => not name.ends_with(".tests"))
  fnv.hash_64(sources.map(((_, source)) => source).join("")).hex(16)
}
