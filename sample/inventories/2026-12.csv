machine,office,date,name,version
AMS-01,Amsterdam,2026-12-07,Adobe Acrobat Reader DC - Nederlands,24.002.20687
AMS-01,Amsterdam,2026-12-07,Microsoft Teams,1.7.00.13456
BER-01,Berlin,2026-12-07,Mozilla Firefox ESR (x64 de),102.15.1esr
BER-01,Berlin,2026-12-07,Mozilla Firefox (x64 de),128.0
BER-01,Berlin,2026-12-07,Microsoft Office Professional Plus 2019 - de-de,16.0.10406
BER-01,Berlin,2026-12-07,Reader (Deutsch),11.0.23
BER-02,Berlin,2026-12-07,Google Chrome,131.0.6778.86
BER-02,Berlin,2026-12-07,DATEV Arbeitsplatz,17.1
BOM-01,Mumbai,2026-12-08,Java(TM) 8 Update 401,1.8.0_401
BOM-01,Mumbai,2026-12-08,Java 11,11.0.2
BOM-01,Mumbai,2026-12-08,Mozila Firefox,v128
HEL-01,Helsinki,2026-12-08,Mozilla Thunderbird (x64 fi),115.0b4
IST-01,Istanbul,2026-12-08,MİCROSOFT OFFİCE Standard 2013 (Türkçe),15.0.4569
LAP-07,Madrid,2026-12-09,Java 8 Update 401 (64-bit),8u401
LAP-07,Madrid,2026-12-09,Reproductor multimedia VLC,Versión 3.0.20
LON-01,London,2026-12-09,7-Zip 24.08 (x64),24.08
LON-01,London,2026-12-09,Java 17 (64-bit),17.0.10
LON-01,London,2026-12-09,Foxit Reader,9.7.2
MEX-01,Mexico City,2026-12-09,Adobe Reader - Español,11.0.23
MIL-01,Milan,2026-12-10,Mozilla Firefox (x86 it),102.15.1
NYC-01,New York,2026-12-10,Microsoft® Office Home & Business 2021,16.0.17328
NYC-01,New York,2026-12-10,Reader,2024.1
PAR-01,Paris,2026-12-10,Lecteur multimédia VLC,"3,0,16"
PAR-01,Paris,2026-12-10,Microsoft Office Professionnel Plus 2013,15.0.4569
PAR-01,Paris,2026-12-10,"Firefox, version française","102,15,1"
PRG-01,Prague,2026-12-11,7zip,19.0.0.0
SAO-01,São Paulo,2026-12-11,MS Office Profissional 2016 - Português (Brasil),16.0.4266
SEL-01,Seoul,2026-12-11,Google Chrome 한국어 64비트,109.0.5414.120
SHA-01,Shanghai,2026-12-14,火狐浏览器简体中文版,未知
SHA-01,Shanghai,2026-12-14,谷歌浏览器,131.0.6778.86
SHA-01,Shanghai,2026-12-14,企业微信,4.1.20
STO-01,Stockholm,2026-12-14,Java 21,21.0.5
STO-01,Stockholm,2026-12-14,VLC media player,3.0.20.0
TOR-01,Toronto,2026-12-14,Java 8 Update 202,8 Update 202
TYO-01,Tokyo,2026-12-15,Ｆｉｒｅｆｏｘ日本語版,１２８．０
TYO-01,Tokyo,2026-12-15,VLCメディアプレイヤー（64ビット）,バージョン 3.0.16
WAW-01,Warsaw,2026-12-15,Java 23,23.0.1
WAW-01,Warsaw,2026-12-15,Mozilla Thunderbird (x64 pl),wersja 128.5
