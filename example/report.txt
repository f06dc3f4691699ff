white crib: ACCEPTED
  Made: 2021-01-04 to 2022-01-02
  Kit K-12 resolves Nidovia notice 21-104

oak crib: HELD
  Made: 2021-03-08 to 2021-03-14
  May be recalled by Nidovia notice 21-104: the slats can come loose
    Matches model CR-100 or CR-110, serial 004531 to 004931
    Kit K-12 would resolve it
  Next: read this part of the serial number: 00[47]?31
                                               ^

gray crib: REFUSED
  Made: 2022-05-16 to 2022-05-22
  Kit K-12 resolves Nidovia notice 21-104
  Recalled by Nidovia notice 23-017: the mattress support can drop
    Matches model CR-110, made 2022-05-16 to 2022-05-22
    Kit K-31 would resolve it

red stroller: HELD
  Made: 2011-03 or 2021-03
  May be over the 8-year limit
  Next: find the full date when it was made, as on a molded date wheel

blue carrier: HELD
  May be recalled by Nidovia notice 21-104: the slats can come loose
    Matches model CR-100 or CR-110, serial 004520 to 004920
    Kit K-12 would resolve it
  May be recalled by Nidovia notice 23-017: the mattress support can drop
    Matches model CR-110, made 2022-03 to 2022-08
    Kit K-31 would resolve it
  May be recalled by Wrenwalk notice 24-230: the waist buckle can open
    Matches serial W0220 to W0420
  Next: find the maker's name
