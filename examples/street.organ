// A 40-key street organ, for books in C with four rows to a beat and a waltz bar to a turn.
reader tracks=40 rows_per_turn=12
bellows pump=2600 reservoir=2400

// Bass, with trombones on a stop.
pipes tone=bourdon track=1 notes=F2,G2,A2,C3,D3 air=330 volume=70
pipes tone=trumpet track=1 notes=F2,G2,A2,C3,D3 air=300 volume=60 stop=38 cancel=40

// Accompaniment.
pipes tone=bourdon track=6 notes=F3,F#3,G3,A3,B3,C4,D4,E4,F4,G4 air=600 volume=28

// Melody. The second set is tuned sharp, so that the two beat together as a celeste.
pipes tone=flute track=16 notes=G4,A4,B4,C5,D5,E5,F5,F#5,G5,A5,B5,C6,D6,E6,F6,G6 air=600 volume=55
pipes tone=flute track=16 notes=G4,A4,B4,C5,D5,E5,F5,F#5,G5,A5,B5,C6,D6,E6,F6,G6 air=400 volume=30 cents=12
pipes tone=violin track=16 notes=G4,A4,B4,C5,D5,E5,F5,F#5,G5,A5,B5,C6,D6,E6,F6,G6 air=700 stop=37 cancel=40
pipes tone=trumpet track=16 notes=G3,A3,B3,C4,D4,E4,F4,F#4,G4,A4,B4,C5,D5,E5,F5,G5 air=350 volume=35 stop=39 cancel=40

drum sound=bass track=32 air=120 volume=80
drum sound=snare track=33 air=40 volume=30
drum sound=cymbal track=34 air=60 volume=35

figure name=conductor track=35 air=150
figure name=dancer track=36 air=200
