stet 55

limits
  // The caller names the layer folders.
  may read anything
