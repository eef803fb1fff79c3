# Notes

## Rules that must always hold
1. Only a machine's latest inventory counts, in whatever order the files are loaded.
2. A machine counts once per product, however many versions, lines or spellings of it are installed.
3. A machine is flagged exactly when some copy is below what that copy needs. No supported copy,
   older or newer, hides it.
4. A name that could belong to two products is given to neither.
5. Nothing in a latest inventory disappears. Each name can be found, with a reason that's true,
   under its product or among the unassigned.
6. A version that can't be read is never shown as supported.
7. A Java update gets one version and one verdict, in Windows' style, as 8u402 or as 1.8.0_402, with
   or without its build, and in Red Hat's style. README.md's limits give the exceptions. No other
   product is read in those styles.
8. A name is never counted as a numbered product when it has numbers and none of them agrees.
9. Only words that are written as a language, by the rules below, are taken off a name as one. So
   "AutoCAD LT (x64 lt)" is never AutoCAD. Such a word goes even if it was meant as part of the name.
10. Two machines whose names differ in a Latin accent stay two machines, each judged on its own
    latest inventory.
11. A version in a listed line is judged by that line alone. Adding, changing or removing another
    line never changes its verdict, and nor does the order of the rows.
12. In any of its spellings, an office shows exactly the machines that it reported on their latest
    date, and shows each whole. So a machine that has moved is only in its new office, an office can
    open with Machines 0, and the offices' totals can add up to more than the company's.
13. Of two releases with the same main numbers, the one with the later patch is the newer, whatever
    suffix either has.
14. An invisible character, such as a direction mark, counts in no name, version or line. Nor does
    the script of a program's number. So neither changes which machines are flagged, or makes a second
    product of a listed name.

## Other rules

### Files
- A product that's listed twice other than for separate lines is a bad row, and so is an alias of an
  unlisted product. The first bad row is the one that's named. No row is skipped unless it's blank.

### Machines, offices and publishers
- These are compared without case. Turkish i, ı, İ and I are one letter, and Greek accents don't
  count, since capitals drop them.
- Latin accents, and the kind and number of spaces, count in a machine or a publisher. In an office,
  ł is l, ø is o, and đ and ð are d, but æ isn't ae. Other marks, as in й and ガ, count in all three.
- Each is shown in one of its spellings.
- "Berlin + Paris" and "(no office)" are only labels, so `--office` doesn't find them. A name of only
  spaces and invisible characters is blank. The top of the screen gives the office's name as it was
  typed, without the spaces around it, on a row of its own.

### Versions
- A version starts with a number, after an optional "v" or a word for "version". Dots, commas or
  underscores separate its numbers, or else dashes throughout. A mix of dots and commas can't be
  read, since it may be a list. A number in the program's name never stands in for a version that's
  blank or can't be read.
- A version is taken for a list when another number follows a comma, semicolon, slash, bar, & or line
  break, or another dotted one follows a space or "and". One that's in brackets, or after some other
  word ("build 14.2"), is a suffix.
- Numbers in a suffix ("SP2", "(26186)") only break a tie. src/version_text.stet lists the words for
  an alpha, a beta and a release candidate. Other words, an architecture ("x64") and a package's
  epoch ("1:") are ignored.
- A version with a patch is shown without its last zeros, like any other, so 1.1.0g is shown as 1.1g.

### Java
- A word that makes a product a Java can be part of a longer one, as in "OpenJDK", and can have
  accents or full-width letters. It can't span a space, so "DJ Remix" isn't a JRE.
- 8u381, 8 Update 381, 1.8.0_381 and Red Hat's 1.8.0.381.b09 all mean 8.0.381. The last two are only
  for 1.5 to 1.8. Red Hat's needs a dot or a dash and then its build, so 1.8.0.381 is compared as
  written, and 1.8.0.4b2 is a beta of 1.8.0.4. If the number after the update is a build ("b09"), no
  number from there on counts. A word such as "ea" still puts it below its release.
- If a Java's name says "N Update U", and its version's first three numbers as written are N, 0 and
  ten times U, the version is N.0.U, whatever suffix follows. It's judged, grouped and ordered as
  that. A machine's inventory and a group's raw names show it as reported.

### Release lines
- A missing number is zero, so 11 is in line 11.0, and a beta of 21 is in 21. A number in the
  program's name never chooses the line.
- A line is written in the digits 0 to 9, and is shown without leading zeros, as versions are. So
  22.04 is shown as 22.4.
- A product with lines is matched and shown as its lowest line's row spells it. That changes a match
  only where capitals make a word noise, as in "lt LT".
- An unreadable version has a blank Needs if its product has lines, and otherwise shows the oldest
  supported version there.
- Only the pages of versions and offices say "supported, newer than every line". A machine's row and
  its inventory say "supported".

### Programs' names
- Raw names that differ only in invisible characters are shown in one of their spellings, even in a
  machine's inventory.
- A name's first word is never noise. Nor is part of a word ("Office2021"), or a number of more than
  16 parts.
- Two Latin letters between an architecture and a closing bracket aren't a language if another
  bracket comes between, as in "AutoCAD (x64) (LT)".
- sk-SK, sl-SI, hr-HR, bg-BG, et-EE, lt-LT and lv-LV are languages, but their halves aren't. The
  halves are joined by a hyphen or an underscore, or by a space if they have just those capitals.
  So "AutoCAD LT (lt)" and "AutoCAD LT lt" keep their LT. The first half of another listed locale
  is a language at the end of a name. Those locales' halves pair up across any punctuation, so
  "Acme IT (it) Manager" is Acme Manager.
- A language or an architecture never decides between two products, and a product's own name doesn't
  outrank another's alias. Leading zeros never decide, so 2.4 and 2.04 are one number. A suffix does
  only if a product or an alias has it, as in "1.1a".
- Two numbers agree if their parts are the same as far as the shorter goes: 3.12 agrees with 3 and
  3.12.1, but not with 3.1 or 3.11.4. Leading zeros and a suffix ("115.3esr") don't count.
- A name's numbers are those that are version noise, so not the 64 of "64-bit". Nor do they include
  one that begins the product's listed name ("Archiveur 7-Zip"), or is in its publisher's ("Studio 54
  Mixer"). The number of "8 Update 202" is 8.
- When a numbered product turns a name away, the reason names the product and says that the numbers
  differ. This never settles an ambiguous name.
- A reason says "agrees" of a number only if it does, and never of two different updates. It says
  "considered" of an edition or a number that had a say between products, and "ignored" only of what
  made no difference.

### Pages
- Groups with the most machines behind come first, and the unassigned last. Versions go from oldest
  to newest.
- A product that no machine has isn't listed.
