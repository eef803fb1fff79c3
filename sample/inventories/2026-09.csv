machine,office,date,name,version
BER-01,Berlin,2026-09-14,Mozilla Firefox ESR (x64 de),91.13.0esr
BER-02,Berlin,2026-09-14,Google Chrome,109.0.5414.120
LAP-07,London,2026-09-15,Java 8 Update 202,1.8.0_202
OSL-01,Oslo,2026-09-16,Mozilla Firefox (x64 nb-NO),128.0
OSL-01,Oslo,2026-09-16,7-Zip 19.00 (x64 edition),19.00
