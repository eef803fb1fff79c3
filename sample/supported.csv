publisher,product,line,oldest_supported
Adobe,Acrobat Reader,,23.006
Foxit,PDF Reader,,12.1
Google,Chrome,,120
Igor Pavlov,7-Zip,,23.01
Microsoft,Office,,16.0
Microsoft,Teams,,1.6
Mozilla,Firefox,,115.3
Mozilla,Thunderbird,,115
Oracle,Java,8,8u381
Oracle,Java,11,11.0.20
Oracle,Java,21,21.0.2
VideoLAN,VLC media player,,3.0.18
