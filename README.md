# Installed Software Inventory

A full-screen terminal program that folds the messy program names reported by company computers into
products and versions. Descend from publisher to product, version, office and machine to find who is
behind, and open any group to see the raw names in it and the reason for each. It only reads files.

    stet build
    tmp/main --supported sample/supported.csv --aliases sample/aliases.csv sample/inventories

| Key | What it does |
|-|-|
| Up, Down, Page Up, Page Down, Home, End | Move |
| Enter or Right | Open a group, or a machine's whole latest inventory |
| Escape, Left or Backspace | Go back |
| n | Show the selected group's raw names, with their reasons |
| u | Show every unassigned name: those that could be two products, and then the unknown |
| b | Show only the groups that are behind or unassigned, or all of them again |
| / | Narrow the page as you type. Enter keeps the filter, and Escape clears it |
| q | Quit |

## The files

| File | Columns |
|-|-|
| Inventories: any number of files, or folders that have .csv files anywhere below them | machine, office, date, name, version |
| `--supported`, which lists the products | publisher, product, oldest_supported |
| `--aliases`, which is optional | alias, publisher, product |

They're CSV with a header row, in UTF-8 or Windows' UTF-16, separated by commas, semicolons or tabs.
Columns can be in any order, and others are ignored. Dates look like 2026-12-31. A machine's rows of
one date are one inventory, and a row with no name or version records an empty one. A bad row stops
the program with its file and line, and exit code 1.

Write Java's supported version like 8u381, and not in Windows' numbering (8.0.3810). A machine that
reports "Java 8 Update 202" at 8.0.2020.8 has 8.0.202, as does one that reports 1.8.0_202. Any other
product with two numberings is compared as written, so list it in the one that the machines report.

A product that's listed with a number is just that release: "Office 2021" doesn't take "Office 2016",
which is shown as unknown. To judge that too, list it as a product of its own. To let a release go by
a second number, add an alias that has it, such as "Microsoft Office 16".

To assign an unknown name, add an alias and start again. To settle an ambiguous one, remove the alias
that's wrong; its reason names both. NOTES.md has the rules for matching names and reading versions.

## What's proved, and what's tested

Proved:
- A row older than a machine's inventory changes nothing, a newer one replaces its programs, and one
  of the same date adds to them. Finding the machine by its name is only tested.
- A machine has one entry for each product, and each of its installs is in the right one. Adding
  those entries up into the counts on the screen is only tested.
- A machine is flagged exactly when one of its installs is below its product's supported version.
  Reading versions, and which of two is lower, are only tested.
- An install whose version can't be read is never judged supported, and a supported copy on the same
  machine doesn't hide it.
- A name is assigned only if all its candidates are one product, and is ambiguous only if they
  aren't. Stripping noise and finding the candidates are only tested.
- A name that has numbers is assigned to a numbered product only if one of them agrees, and is turned
  away for its numbers only if none does. Finding the numbers in the raw name, the listed name and the
  aliases that it matches is only tested.

The rest is only tested. Every group's counts are compared with a slow model on generated
inventories. Generated Java updates are reported in each style, and generated names check when a
reason says that numbers agree or differ. The files, reasons, screens and keys have examples, and a
script runs the built program on a million rows. Measured by hand, five million rows from 50,000
machines load in about 7 seconds and 1.2 GB.
