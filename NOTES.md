# Notes

## Open questions about the spec
None.

## Rules that must always hold
Rules 1 to 7 hold for each map by itself. A pooled map's IDs are the owners and groups in my layers, and it has no pins. A user map's are the owners, and a group map's the groups, each with its extra IDs.

1. Every one of a map's IDs falls inside exactly one entry.
2. The entries are sorted by container ID, and are no more numerous than my limit, pins included.
3. The map uses only host IDs from my range or my pins, and no two entries share a container ID or a host ID.
4. Each pin is an entry of its own, exactly as I gave it, even if no file has its IDs or a neighbor continues it.
5. No map with my pins, within my limit, wastes fewer IDs, and the waste that I'm told is the real waste.
6. My limit or range is called too small only if no map with my pins would fit, and then I'm told exactly what's needed. If pins are in the way and I'm told a count, a range of that count succeeds, and no shorter one from the same start does.
7. If I give a map's entries back as its pins, and change nothing else, I get the same entries again.
8. If part of a layer can't be read, the call fails. I never get a map that silently leaves it out.
9. A scan changes nothing, and never follows a link out of a layer.
10. However a scan ends, repeating it doesn't keep growing my process.

## Other rules
- The user map and the group map may use the same host IDs.
- Host IDs that an extent passes over to get clear of a pin stay unmapped, and aren't waste.
- ID 0 is mapped only if it's found, extra, pinned or in a merged gap. So with no IDs in use, a map has only its pins, and may be empty.
- Everything in a layer counts: its own folder, subfolders, links, pipes, devices, whiteouts, mounted disks, and files that a later layer hides. An ID inside an extended attribute doesn't.
- A file that goes after it's listed fails the call. A folder that goes, or a file that's added or given away during the scan, can go unnoticed.
- A layer's own path may be a link, and has to be UTF-8, but the names inside it may be any bytes. In an error's path, a byte that isn't UTF-8 appears as the character U+10FE00 plus that byte. If a name really has a character from U+10FE80 to U+10FEFF, each of its bytes appears that way too.
- If both maps have a bad pin, the user map's is reported.
- The library takes an empty list of layers, but the demo's scans ask for at least one.
- The demo prints the map on standard output and the waste on standard error. It exits with 2 for arguments that it can't parse, and with 1 for any other failure.
