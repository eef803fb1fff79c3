# Reviews

## 2027-01-08, at abea960

I read the code, and ran the built program on a terminal. I tried:
- `--office` with some thirty spellings in several scripts, blank, twice, with another office's bad
  row, and with machines that moved or are in two offices.
- About fifty version texts, and thirty names against products that differ in an edition or a number.
- Files that were cut short, joined, given twice, oddly quoted, in other encodings or behind links.
- Filters and going back at 80 by 24, and 3,000 random keys while resizing. Nothing crashed.
- Three million rows from 50,000 machines, with 50,000 unknown names. They loaded in 8 seconds, or 2
  for one office, with the right numbers of machines and flags. Opening the unknown names took 3.

### Bugs, worst first
Each version below is reported by a machine of its own, and all have one date.

1. **Another product's version is read as Java's, so an old copy is supported.** Terraform needs 1.9,
   and is reported at `1.5.0_1`, as Homebrew and FreeBSD write a rebuilt package.
   - Right: behind, as `1.5.0`, `1.4.0_1` and `1.5.7_1` are. NOTES.md says that underscores separate
     numbers, and gives the other reading as Java's.
   - Seen: it's listed as 5.0.1, "supported", and isn't flagged. `1.8.0_2` is supported too. If the
     list has `1.5.0_1` as the oldest supported, 1.9.8 is "behind, needs 5.0.1".
2. **A no-break space splits an office, and `--office` leaves part of it out.** Firefox needs 115. pc1
   in "Paris Nord" has 128. pc2 has 100, and its "Paris Nord" has U+00A0 for the space, as pasted text
   often does. Run with `-o "Paris Nord"`.
   - Right: Machines 2, Flagged 1. Nobody can see a difference between the names, and every spelling of
     an office has to give the same counts (rule 13).
   - Seen: Machines 1, Flagged 0, with no warning. The other spelling gives Machines 1, Flagged 1, under
     a heading that looks the same. Without the option, a version that both have lists the office twice.
3. **OpenSSL's patch letters are put in the wrong order.** NOTES.md gives "1.1.1w" as a style that's
   read. Its words allow these answers, but the verdicts are wrong.
   - `1.0.2zh` comes after `1.0.2z`, so it should be supported against `1.0.2u`. It's listed as 1.0.2,
     and flagged. Against `1.0.2zh`, the far older `1.0.2a` should be behind, and is supported.
   - `1.1.1-8.el8` is a package of plain 1.1.1, so it should be behind `1.1.1g`. It's supported, while
     the newer `1.1.1c-2.el8` is behind.
4. **A beta in Debian's and Ubuntu's style is above its release.** Firefox needs 115, and is reported
   at `115.0~b2+build1-0ubuntu0.22.04.1`, `115.0~b2` or `115.0~a1`.
   - Right: behind, as `115.0b2` and `115.0~beta2` are. NOTES.md puts an alpha or a beta below its
     release. Unlike the settled "2.0-b2", this can't be a build, since the tilde means "before".
   - Seen: supported, and not flagged.
5. **A list with a tab between its versions is supported.** Firefox needs 115, and the version's cell
   has `120.0`, a tab or a lone carriage return, and `99.0`.
   - Right: unreadable, as it is with a space or a line feed (README.md's limits, and rule 6).
   - Seen: it's listed as "120.0 (99)", supported.

### Gaps for the owner to decide
These follow the written rules, or the rules are silent. I saw each, and each could mislead.
- **One machine name in two offices.** Paris reports RECEPTION with an old Firefox, and Oslo reports its
  own RECEPTION a day later. That counts as a move, so `-o paris` says Flagged 0 and gives no hint. A
  machine also leaves its office if its latest rows have a blank one. Should the top say how many left?
- **The same on one date.** Paris is flagged for a copy that only Berlin reported, though the ticket
  says to leave that out. NOTES.md asks about this and about moves.
- **Near spellings of an office.** `-o "paris nord"` leaves out "Paris-Nord" and a name with two spaces,
  and `-o "xi'an"` leaves out "Xi’an". Should they be joined, as programs' names would be, or mentioned?
- **Windows' Java without "8 Update 202" in its name.** At 8.0.2020.8, "Java 8u202" and "Java 8 (64-bit)"
  are supported against 8u381. So is `8.202.08.1`, which is Corretto's style for update 202.
- **A wrong year.** One row dated 2062 replaces a machine's real inventory, and clears its flag. The
  range of dates shows it, but not which machine it is.
- **Settled readings that hide an old copy.** Against 115, "404 Not Found", "120, 99" and "120.0 und
  99.0" are supported, and "99.0; 120.0" flags nothing. Nor does "99.0 - 2022/04/05", taken for a list.
- **Links in a folder of inventories.** One that points outside the folder stops the load, even if it
  isn't a .csv, with advice that's meant for a programmer. A broken one to a folder inside it is skipped
  without a word, so that office would be missing.
- **Text that's cut at 80 by 24.** A name that could be nine Visual C++ releases has its reason cut, and
  pushes the table's rows off the screen. "Versions as reported" has room for three of Chrome's.

## 2027-01-08, at efacf1b

A second look, at what the review above left out. The code is the same, so its bugs still stand. I read
the code, and ran the built program on a terminal. I tried:
- Products with one or two numbers, or whose whole name is an edition, and aliases with numbers. Names
  in several scripts, and with invisible or control characters.
- About 150 versions, mostly against a supported version that has a suffix, such as "SP2" or "Update 3".
- Odd file names, loops of links, pipes, other line endings, Excel's and PowerShell's first lines, and
  dates in other forms. Each .csv was loaded, or stopped the program with a message.
- `/` in several scripts, keys typed ahead, Ctrl-C, and 600,000 rows of random names and versions.
  Nothing crashed.
- Other kinds of large input: 50,000 files, 50,000 products with 200,000 aliases, 4,000 aliases of one
  product, and pages of 200,000 machines, versions or names. Each took 2 seconds at most. Only 50,000
  names of one product on one machine were slow, at 15 seconds for `n`, and no real machine has those.

### Bugs, worst first
1. **An older update is supported if it's written without ".0".** ESXi needs `7.0 Update 3`, and is
   reported at `7 Update 2` or `7U1`.
   - Right: behind, as `7.0 Update 2` and `7.0U1` are. NOTES.md says that a missing number is zero.
   - Seen: supported. It goes wrong the other way too: against `7 Update 3`, both `7.0 Update 3` and
     `7.0 Update 4` are behind. And `2019 Update 1` is supported against `2019 SP2`, though `2019 SP1`
     is behind. This is like the first bug above, but for another of Java's styles.
2. **Another release is counted as a numbered product, if its name has Arabic digits or a Chinese
   point.** The list has "Python 3.12" from 3.12.4. A machine reports "Python ٣.١١.٤" or
   "Python 3。11。4", at 3.11.4 written the same way.
   - Right: unknown, as "Python 3.11.4" is, since 3.11.4 doesn't agree with 3.12 (rule 8). The version's
     cell is read in those scripts.
   - Seen: it's counted as Python 3.12, and flagged. "Python ۳.۱۳.۰" is a supported Python 3.12. With
     "Python 2" and "Python 3" listed, "Python ٢.٧.٣" is unassigned, so its machine isn't flagged against
     2.7.18, as that of "Python 2.7.3" is.
3. **An invisible character counts in an unassigned name, and for `/`.** NOTES.md says that it counts in
   no name. It's ordinary in Persian, and in text that's copied from Windows.
   - Report "Firefox Nightly" with U+200B after "Fire", and type `u` and `/firefox`. It should be found
     (rule 5), but the page says "Nothing to show." Nor is the office خرم‌آباد, which has U+200C, found
     by the same letters without it.
   - One machine reports the unknown "Zoom", and another the same with U+200E after it. That should be
     one name on two machines. The top says "Unassigned names 2", and `u` has two rows that look the same.
   - A machine's cell has only U+200B. That should stop the program with "the machine is blank", as an
     empty cell does. It's loaded, and all such rows are one machine. So Oslo's row with Firefox 128
     replaced Paris's of the day before with 99, and the top said Machines 1, Flagged 0.

### Gaps for the owner to decide
These follow the written rules, or the rules are silent. I saw each, and each could mislead.
- **One number that agrees is enough.** "Sage 50 2024" takes "Sage 50 2019", "Sage 100 2024" and
  "Sage 200 2024", and judges them by its own version. README.md says that it's "just that release".
  "Python 3.12" takes "Python 3.9.2-3" for its last 3, and not "Python 3.9.2-2". Should a number that
  differs turn a name away?
- **An alias's number doesn't limit it,** unless the product's name has one too. With the alias
  "Office 365" for "Apps for Enterprise", "Office 2016" at 16.0.4266 is a supported copy of that.
- **A product whose whole name is an edition.** Avast's "Business" takes "Avast Free", and Google's
  "Home" takes plain "Google".
- **An edition that's joined to a number.** With Firefox from 128 and Firefox ESR from 115, "Mozilla
  Firefox 115.3.0esr" is Firefox, and flagged. So is "Mozilla Firefox" at `115.3.0esr`.
- **Suffixes of different kinds are compared as one.** `2019 Build 1500` and `2019 (15.0.2000)` are
  supported against `2019 SP2`. `5.17.1.100` is supported against `5.17.1 (28914)`, while
  `5.17.1 (30000)` is behind `5.17.1.28914`.
- **Other words for a beta.** `2.0.0-prerelease`, `2.0.0-M1`, `2.0.0.CR1`, `2.0.0-canary.3` and
  `2.0 Early Access` are all supported against 2.0.0, while `2.0.0-pre-release` is behind.
- **Files that are left out without a word.** Tabs are accepted, but a .tsv in a folder is skipped, so
  its machines are missing. Of two `--aliases` files, only the last is read.
- **A stray quote in a file with tabs.** If one name is `"Foo` and a later one is `Display 24"`, the rows
  from one to the other become one unknown name. That's valid CSV, but it hid an old Firefox between them.
- **Full-width letters in a machine's name.** ｐｃ１ and pc1 are two machines, so the older inventory
  still counts. Ｐａｒｉｓ and Paris are one office.
- **Products that look the same at 80 by 24.** Visual C++ 2012 and 2013 are both "Microsoft Visual C++
  20…", and Edge's need is cut to "120.0.2…".
