# Installed Software Inventory

This is a full-screen terminal program for an IT analyst who needs to know which of the company's
computers have software that's too old. Offices report the same program under different spellings,
languages and styles of version. The program folds those names into products, and lets you descend
from publisher to product, version, office and machine. It only reads files.

## Try it

Build the program, and run it on the files in sample/:

    stet build
    tmp/main --supported sample/supported.csv --aliases sample/aliases.csv sample/inventories

The first screen has the company's totals, and a row for each publisher:

```text
Installed Software Inventory                  scanned 2026-09-16 to 2026-12-15
Machines 21   Flagged 13   Unreadable 1   Unassigned names 4
──────────────────────────────────────────────────────────────────────────────
All software
──────────────────────────────────────────────────────────────────────────────
Publisher                Machines Behind Unreadable
Mozilla                         9      4          1 ■■■■■·····
Oracle                          6      3          0 ■■■■■·····
Igor Pavlov                     3      2          0 ■■■■■■■···
Microsoft                       6      2          0 ■■■■······
VideoLAN                        4      2          0 ■■■■■·····
Adobe                           2      1          0 ■■■■■·····
Foxit                           1      1          0 ■■■■■■■■■■
Google                          3      1          0 ■■■■······
Unassigned: ambiguous           2
Unassigned: unknown             2
```

Of the 21 machines, 13 are *flagged*: each has some product at a version below the oldest that you
support. A row's bar shows the share of its machines that are behind.

To reach one of them, press Enter five times. That opens Mozilla, Firefox, version 102.15.1, Berlin,
and then the machine BER-01:

```text
Mozilla › Firefox › 102.15.1 › Berlin › BER-01
Latest inventory 2026-12-07: flagged
──────────────────────────────────────────────────────────────────────────────
Raw name                        Product          Version     Needs Status
Mozilla Firefox ESR (x64 de)    Firefox          102.15.1esr 115.3 behind
Mozilla Firefox (x64 de)        Firefox          128.0       115.3 supported
Microsoft Office Professional … Office           16.0.10406  16.0  supported
Reader (Deutsch)                                 11.0.23           unassigned
```

A *raw name* is a program's name as the machine reported it. BER-01 is flagged for its old Firefox,
though it has a newer one too. Press Escape to go back, or q to quit.

| Key | What it does |
|-|-|
| Up, Down, Page Up, Page Down, Home, End | Move |
| Enter or Right | Open a group, or a machine's whole latest inventory |
| Escape, Left or Backspace | Go back |
| n | Show the selected group's raw names, with their reasons |
| u | Show every unassigned name: those that could be two products, and then the unknown |
| b | Show only the groups that are behind or unassigned, or all of them again |
| / | Narrow the page as you type. Enter keeps the filter, and Escape clears it |
| q | Quit |

## The files

The **inventories** have a row for each program on each machine. Give any number of files, or folders
that have .csv files anywhere below them. A machine's rows of one date are one inventory, and a row
with no name or version records an empty one.

    machine,office,date,name,version
    BER-01,Berlin,2026-12-07,Mozilla Firefox ESR (x64 de),102.15.1esr
    SHA-01,Shanghai,2026-12-14,谷歌浏览器,131.0.6778.86

The **supported list** (`--supported` or `-s`) names your products, and the oldest supported version of
each. The column `line` is only for [release lines](#release-lines), and can be left out.

    publisher,product,line,oldest_supported
    Google,Chrome,,120
    Mozilla,Firefox,,115.3

The **aliases** (`--aliases` or `-a`) give other names for those products. This file is optional.

    alias,publisher,product
    谷歌浏览器,Google,Chrome
    Mozila Firefox,Mozilla,Firefox

All three are CSV with a header row, in UTF-8 or Windows' UTF-16, separated by commas, semicolons or
tabs. Columns can be in any order, and others are ignored. Dates look like 2026-12-31. A bad row stops
the program with its file and line, and exit code 1. Without a supported list or an inventory, it
stops with exit code 2.

## The everyday rules

**Only a machine's latest inventory counts.** That's the one with the last date, even if the date is in
the future. The top of the screen gives the range of the dates that count, so that a wrong clock shows.

**A name is matched without its noise.** Languages, editions, architectures and version numbers are
noise, and src/noise.stet lists the words. With the noise taken off both sides, a raw name has to be a
product's name, its publisher and name, or an alias. Case, accents, spacing, trademark signs and
punctuation other than + and # don't count. So "Mozilla Firefox ESR (x64 de)" is Firefox. Nothing is
matched by likeness or by a part, so the misspelled "Mozila Firefox" needs an alias.

**A name that fits no product, or two, is unassigned.** If it matches two, an edition or a number in it
can decide, as "Acrobat Professionnel" does between Acrobat and Acrobat Pro. Otherwise it's *ambiguous*.
A name that fits none is *unknown*. Neither kind flags a machine, and u lists them all. To assign an
unknown name, add an alias and start again. To settle an ambiguous one, remove the alias that's wrong.
Its reason names both.

**A machine is flagged if any copy on it is behind,** which means below its product's oldest supported
version. Versions are compared number by number, and a missing number is zero, so 3.10 is above 3.9.
An alpha, a beta or a release candidate is below its release. A version that's blank or can't be read is
*unreadable*, and flags nothing.

**A machine counts once for each product.** It's listed under its oldest version that's behind, or else
under "unreadable" if it has such a copy, or else under its oldest. It counts once for a publisher too,
and is behind there only for that publisher's products. A machine that's behind isn't also counted as
unreadable.

## One office

    tmp/main -s sample/supported.csv -a sample/aliases.csv --office "sao paulo" sample/inventories

With `--office NAME` or `-o NAME`, the totals, the dates and every page cover only that office's
machines, and the top of each page says "Office: " and the name. The levels and keys are the same.

Give the whole name: `Paris` doesn't find "Paris Nord". Case, Latin accents and spaces around it don't
count, so `lodz` finds "Łódź" and "LODZ". Here and in the files, any kind of space in an office's name,
or a run of them, is one ordinary space. Hyphens and apostrophes count, so "Paris-Nord" is another office.

If the option is given twice, the last counts. A name that's blank, or that no row has, stops the
program with exit code 1. So does a bad row from any office.

It's still a machine's whole latest inventory that counts:
- A machine that has moved is shown only in its new office. If all of an office's have, it opens with
  Machines 0.
- One that two offices reported on its latest date is shown in both, with the programs from both, under
  an office such as "Berlin + Paris".

## Release lines

To support several releases of a product at once, give it a row for each line, in any order:

    publisher,product,line,oldest_supported
    Oracle,Java,8,8u381
    Oracle,Java,11,11.0.20
    Oracle,Java,21,21.0.2
    Mozilla,Firefox,,115.3

A line is whole numbers with dots between. A version is in it if its numbers, as they're read, begin
with the line's. So 1.8.0_402 is in 8 and not in 1.8, and 3.10 isn't in 3.1.

| A version that's | Needs | Status |
|-|-|-|
| In a listed line | That line's oldest supported version | Behind if it's below that |
| Below or between the lines | That of the next line up | Behind |
| Above every line | That of the highest line | "supported, newer than every line" |
| Unreadable | Nothing | It flags nothing |

A machine still counts once for the product, and its inventory shows what each copy needs.

A product has either one row with a blank line, or lines that don't overlap as 3 and 3.12 do. Each
oldest supported version has to be in its own line. Anything else is a bad row.

## Special cases

NOTES.md has the finer rules for matching names and reading versions.

### Names

A product that's listed with a number turns away a name whose numbers all differ: "Office 2021" doesn't
take "Office 2016", which is shown as unknown. To judge that too, list it as a product of its own. To
let a release go by a second number, add an alias that has it, such as "Microsoft Office 16".

A number in a version, a raw name, a listed name or an alias can be in any script's digits, and can have
an Arabic or a Chinese point. So "Python ٣.١١.٤" and "Python 3。11。4" are read as "Python 3.11.4".

The languages in src/noise.stet are ignored, as is any two-letter one between an architecture and a
closing bracket, such as "(x64 sk)" or "(x86 es-CL)". Any other language needs an alias.

A cell with only spaces and invisible characters is blank. Raw names that differ only in invisible
characters are one raw name. `/` ignores them, both in what you type and in what it searches.

### Java

A product is a Java if its listed name contains Java, JDK, JRE, Temurin, Corretto, Zulu, Liberica or
Semeru, in any case. Its publisher and aliases don't count, and an unassigned name goes by its own
text. Only a Java is read in Java's styles. For anything else, 1.5.0_1 is 1.5.0.1, and "Update 2" or
"U2" is a suffix like "SP2". To list another Java, put one of those words in its name, as in
"GraalVM JDK", and add an alias for the name that the machines report, such as "GraalVM".

Write Java's supported version like 8u381 or 1.8.0_381-b09, and not in Windows' numbering (8.0.3810).
A machine that reports "Java 8 Update 202" at 8.0.2020.8 has 8.0.202, as does one that reports
1.8.0_202 or Red Hat's 1.8.0.202.b08-2.el9. Any other product with two numberings is compared as
written, so list it in the one that the machines report.

### Patch letters

A patch, as in OpenSSL's 1.0.2u or 1.0.2zh, is one Latin letter, or z and one more. It's joined to the
last main number and has no digit right after it, so 2.0b2 and 9.3p1 have none. The order is no patch,
a to z, and then za to zz. The main numbers decide first, then alpha, beta or release candidate, then
the patch, and then a suffix's numbers. So 1.1.1-8.el8 is behind 1.1.1g.

## Limits

Most of these can hide an old copy, or give a name to the wrong product.

A version's text can't always say what was meant:
- A list such as "120.0; 99.0" isn't split. It's unreadable, and flags nothing. So is
  "99.0 - 2022/04/05". With a tab or a lone carriage return between two versions, the first is judged.
- Unknown words are ignored, so "404 Not Found" is 404 and "120.0 und 99.0" is 120.
- "120, 99" is 120.99, and "252-14.el9" is 252.14. "2.0-b2" is a build of 2.0, and
  "2.0 pre-installed" is a beta.
- Some betas aren't recognized. 115.0~b2 is supported against 115, as are 115.0-M1, 115.0.CR1,
  115.0-prerelease, 115.0-canary.3 and "115.0 Early Access".
- All suffixes are compared as one kind, and after the main numbers. So "2019 Build 1500" is above
  "2019 SP2", 5.17.1.100 is above "5.17.1 (28914)", and 1.1.1_1 is above 1.1.1g.
- Only its name makes a product a Java. So 8u402 is "8.0 (402)" for "GraalVM", and 1.5.0_1 is 5.0.1
  for "JavaScript Kit".
- Java in Windows' style needs "8 Update 202" in its name. Without that, 8.0.2020.8 is supported
  against 8u381, as Corretto's 8.202.08.1 always is.
- Java in Windows' style is the release even with "-ea" after it, as in 8.0.3810-ea.
- Java's build has to come right after the update. 1.8.0.181-7.b13.el7 is compared as written, so
  it's behind any 8uN.

Nor can a name's:
- One number that agrees is enough, so "Sage 50 2024" takes "Sage 50 2019" and "Sage 100 2024".
- An alias's number limits it only if the product's name has one too. So the alias "Office 365" gives
  "Office 2016" to "Apps for Enterprise".
- A product whose whole name is an edition takes the others, so Avast's "Business" takes "Avast Free".
- An edition that's joined to a number isn't seen, so "Firefox 115.3.0esr" is Firefox even if Firefox
  ESR is listed too.
- "Acme IT" is read as Acme in Italian, and "AutoCAD (x64 LT)" as AutoCAD in Lithuanian.

Rows can be left out without a warning:
- In a folder, these are skipped: files that aren't .csv, such as a .tsv, names that start with a dot,
  and broken links to folders. Of two `--aliases` files, only the last is read.
- A stray quote at the start of a cell joins all the rows up to the next quote into that cell.
- A row with a wrong year, such as 2062, replaces its machine's real inventory.
- Two offices' machines with one name are taken for one that moved, so only the later inventory counts.
- `--office` leaves out a machine whose latest rows have no office, or have another hyphen or
  apostrophe in it, as "Xi’an" does for "Xi'an".

There are three other limits:
- A link that points outside a folder of inventories stops the load, even if it isn't a .csv.
- Full-width letters make a second machine. So ｐｃ１ and pc1 are both counted, and the older inventory
  can still be flagged. They don't make a second office.
- At 80 by 24, long products, needs and reasons can be cut. Visual C++ 2012 and 2013 can then both be
  shown as "Microsoft Visual C++ 20…".

## What's proved, and what's tested

The proofs cover what the program decides once it has read your files. They don't rule out a crash.
Every rule below also relies on these jobs, which are only tested:
- Reading the options and the files, and gathering the supported list's rows into products and lines.
- Reading a version from its text, Java's styles and patches included, and deciding that one can't be
  read, or that a name is a Java's. A version that's misread can get the wrong verdict.
- Splitting a program's name into its words, editions and numbers.
- Deciding which spellings are one machine, one office, one publisher or one raw name.
- The screen: which page a key opens, what / finds, scrolling, and all that's drawn. That includes the
  dates at the top, a reason's words, and the line and need that are shown beside a version.

These rules are proved:
- **The latest inventory.** Without `--office`, each machine that reported is listed once, with its
  last date and just the programs of that date, whatever the order of the rows. The office that it's
  shown under is only tested.
- **One office.** With `--office`, a machine is listed exactly if one of its latest rows has that
  office. It's listed once, and judged on its whole latest inventory, even rows from another office.
  An office is found exactly if some row has it. Stopping when it isn't found is only tested.
- **The flag.** A machine is flagged exactly when its latest inventory has a copy of a product that's
  below the version it needs. A supported copy beside it doesn't hide that. An unassigned name or an
  unreadable version flags nothing, and is never called supported.
- **What a version needs.** If its product has no lines, it needs the oldest supported version. In a
  line, it needs that line's, whatever the other lines are. Below or between the lines, it's behind and
  needs that of the next line up. Above them all, it's supported. A product's lines never overlap, and
  each line's oldest supported version is in that line.
- **The order of versions.** The first number that differs decides, and a missing one is zero. Then
  alpha, beta and release candidate come before the release. Then the later patch is the newer, and
  only then do a suffix's numbers decide.
- **Once per product.** A machine counts once for a product, under the version of one of its copies.
  That's its oldest that's behind, or else an unreadable one, or else its oldest.
- **The counts.** A group counts each of its machines once: as behind if it's behind for a product in
  that group, or else as unreadable if it has an unreadable version there. The totals at the top count
  machines in the same way. Opening a group puts each machine's product under its own heading and no
  other. That two products or two versions never share a heading is only tested.
- **Given to neither.** When a name matches several listed names or aliases, editions and numbers
  decide. Of two matches that differ in those, one fits better if the name has all of its editions and
  numbers, and none that only the other has. So "Acrobat Pro 2017" fits Acrobat Pro better than Acrobat.
  A name is ambiguous exactly if its best matches belong to different products. One that fits a
  product exactly is never given to another. A later product or alias never replaces an earlier one.
- **Numbered products.** A product that's listed with a number gets a name that has numbers only if one
  of them agrees with the product's, or with that of a matching alias. A name is turned away for its
  numbers only if none agrees. Leaving out an alias that repeats another, or a number such as the 7 of
  7-Zip, is only tested.
- **Nothing disappears.** A group's raw names are exactly those that were folded into it. Each keeps
  every version that was reported, though the screen shows only those that fit on one line. The list
  of unassigned names has all of them, and none that's assigned. Sorting a page loses no row, and b
  hides only assigned groups with nobody behind. The count beside a raw name is only tested.
- **Your place.** When a filter or b changes a page, the selected row stays selected if it's still
  shown, and otherwise the first row is selected. Telling two identical rows apart is only tested.

The rest is tested in these ways:
- The example at the top is run on the files in sample/, and has to give the screens that are shown.
- On generated inventories, every group, list of raw names and machine is opened by its keys. Its
  rows, counts, statuses, lines and needs are compared with a slow model, as are the order of the
  groups and what b hides, for the company and for one office. The reasons, / and u have examples, as
  do a long office's name and the lists of a product's lines, with eight of them, at 80 by 24.
- Generated rows are spread over files, folders, separators and encodings, and all the latest have
  to arrive. On a failing disk, the load has to stop or be complete.
- Generated Java updates are reported in each style, with and without a build. Generated names check
  when a reason says that numbers agree or differ, that what it calls ignored makes no difference,
  and that how a number is written doesn't change its product. Every two-letter language is tried
  after an architecture, and generated accents have to join offices and keep machines apart.
- Java's styles are tried on products that are Java and that aren't, and every pair of patches with
  generated suffixes. Generated spaces have to join offices. Generated invisible characters in cells,
  names and filters, and generated scripts for a program's numbers, have to change no answer.
- A script runs the built program on a million rows, and checks the company's totals and one
  office's. Measured by hand on four sets of data, five million rows from 50,000 machines load in 1 to
  9 seconds and up to 1.3 GB. Giving every product eight lines took one such load from 2 seconds to
  about 3.5. Choosing one office of twenty took another from 1.2 seconds to 0.7.
