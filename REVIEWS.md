# Reviews

## 2027-01-08, at abea960

I read the code, and ran the built program on a terminal. I tried:
- `--office` with some thirty spellings in several scripts, blank, twice, with another office's bad
  row, and with machines that moved or are in two offices.
- About fifty version texts, and thirty names against products that differ in an edition or a number.
- Files that were cut short, joined, given twice, oddly quoted, in other encodings or behind links.
- Filters and going back at 80 by 24, and 3,000 random keys while resizing. Nothing crashed.
- Three million rows from 50,000 machines, with 50,000 unknown names. They loaded in 8 seconds, or 2
  for one office, with the right numbers of machines and flags. Opening the unknown names took 3.

### Bugs, worst first
Each version below is reported by a machine of its own, and all have one date.

1. **Another product's version is read as Java's, so an old copy is supported.** Terraform needs 1.9,
   and is reported at `1.5.0_1`, as Homebrew and FreeBSD write a rebuilt package.
   - Right: behind, as `1.5.0`, `1.4.0_1` and `1.5.7_1` are. NOTES.md says that underscores separate
     numbers, and gives the other reading as Java's.
   - Seen: it's listed as 5.0.1, "supported", and isn't flagged. `1.8.0_2` is supported too. If the
     list has `1.5.0_1` as the oldest supported, 1.9.8 is "behind, needs 5.0.1".
2. **A no-break space splits an office, and `--office` leaves part of it out.** Firefox needs 115. pc1
   in "Paris Nord" has 128. pc2 has 100, and its "Paris Nord" has U+00A0 for the space, as pasted text
   often does. Run with `-o "Paris Nord"`.
   - Right: Machines 2, Flagged 1. Nobody can see a difference between the names, and every spelling of
     an office has to give the same counts (rule 13).
   - Seen: Machines 1, Flagged 0, with no warning. The other spelling gives Machines 1, Flagged 1, under
     a heading that looks the same. Without the option, a version that both have lists the office twice.
3. **OpenSSL's patch letters are put in the wrong order.** NOTES.md gives "1.1.1w" as a style that's
   read. Its words allow these answers, but the verdicts are wrong.
   - `1.0.2zh` comes after `1.0.2z`, so it should be supported against `1.0.2u`. It's listed as 1.0.2,
     and flagged. Against `1.0.2zh`, the far older `1.0.2a` should be behind, and is supported.
   - `1.1.1-8.el8` is a package of plain 1.1.1, so it should be behind `1.1.1g`. It's supported, while
     the newer `1.1.1c-2.el8` is behind.
4. **A beta in Debian's and Ubuntu's style is above its release.** Firefox needs 115, and is reported
   at `115.0~b2+build1-0ubuntu0.22.04.1`, `115.0~b2` or `115.0~a1`.
   - Right: behind, as `115.0b2` and `115.0~beta2` are. NOTES.md puts an alpha or a beta below its
     release. Unlike the settled "2.0-b2", this can't be a build, since the tilde means "before".
   - Seen: supported, and not flagged.
5. **A list with a tab between its versions is supported.** Firefox needs 115, and the version's cell
   has `120.0`, a tab or a lone carriage return, and `99.0`.
   - Right: unreadable, as it is with a space or a line feed (README.md's limits, and rule 6).
   - Seen: it's listed as "120.0 (99)", supported.

### Gaps for the owner to decide
These follow the written rules, or the rules are silent. I saw each, and each could mislead.
- **One machine name in two offices.** Paris reports RECEPTION with an old Firefox, and Oslo reports its
  own RECEPTION a day later. That counts as a move, so `-o paris` says Flagged 0 and gives no hint. A
  machine also leaves its office if its latest rows have a blank one. Should the top say how many left?
- **The same on one date.** Paris is flagged for a copy that only Berlin reported, though the ticket
  says to leave that out. NOTES.md asks about this and about moves.
- **Near spellings of an office.** `-o "paris nord"` leaves out "Paris-Nord" and a name with two spaces,
  and `-o "xi'an"` leaves out "Xi’an". Should they be joined, as programs' names would be, or mentioned?
- **Windows' Java without "8 Update 202" in its name.** At 8.0.2020.8, "Java 8u202" and "Java 8 (64-bit)"
  are supported against 8u381. So is `8.202.08.1`, which is Corretto's style for update 202.
- **A wrong year.** One row dated 2062 replaces a machine's real inventory, and clears its flag. The
  range of dates shows it, but not which machine it is.
- **Settled readings that hide an old copy.** Against 115, "404 Not Found", "120, 99" and "120.0 und
  99.0" are supported, and "99.0; 120.0" flags nothing. Nor does "99.0 - 2022/04/05", taken for a list.
- **Links in a folder of inventories.** One that points outside the folder stops the load, even if it
  isn't a .csv, with advice that's meant for a programmer. A broken one to a folder inside it is skipped
  without a word, so that office would be missing.
- **Text that's cut at 80 by 24.** A name that could be nine Visual C++ releases has its reason cut, and
  pushes the table's rows off the screen. "Versions as reported" has room for three of Chrome's.
