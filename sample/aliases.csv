alias,publisher,product
Adobe Reader,Adobe,Acrobat Reader
Adobe Acrobat Reader DC,Adobe,Acrobat Reader
Reader,Adobe,Acrobat Reader
Reader,Foxit,PDF Reader
Foxit Reader,Foxit,PDF Reader
谷歌浏览器,Google,Chrome
MS Office,Microsoft,Office
火狐浏览器,Mozilla,Firefox
Mozila Firefox,Mozilla,Firefox
Lecteur multimédia VLC,VideoLAN,VLC media player
Reproductor multimedia VLC,VideoLAN,VLC media player
VLCメディアプレイヤー,VideoLAN,VLC media player
