// The mission's Python module, mission/inscriptions.py. old_reader.py answers this port with it.

pub data Entry { name: Text, code: Text }
pub data BadArchive { message: Text }

pub port OldReader {
  // Takes the archive's bytes, so that Python needs no access to any file.
  entries(archive: [u8]) readonly -> List<Entry> fails BadArchive
  flat_signs(code: Str) readonly -> List<Text>
}
