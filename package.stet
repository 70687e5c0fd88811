stet 55

limits
  // The caller names the layer folders, so any may be read. Don't say that by a `may` line: with
  // one, the runtime checks each file's whole path, and a deep layer takes minutes.
  nobody may use network, programs, files except files.read
