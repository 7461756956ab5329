regions east west north
    0 > catchup on
    0 > network loss 30 repeats 20 delay 8
    0 > edit east S1 | P1 | drama
    0   east: saved S1 (1@east)
    0 > edit east S2 | P2 | drama
    0   east: saved S2 (1@east)
    0 > edit east S3 | P3 | drama
    0   east: saved S3 (1@east)
    0 > edit east S4 | P4 | drama
    0   east: saved S4 (1@east)
    0 > edit east S5 | P5 | drama
    0   east: saved S5 (1@east)
    0 > edit east S6 | P6 | drama
    0   east: saved S6 (1@east)
    0 > edit east S7 | P7 | drama
    0   east: saved S7 (1@east)
    0 > edit east S8 | P8 | drama
    0   east: saved S8 (1@east)
    0 > edit east S9 | P0 | drama
    0   east: saved S9 (1@east)
    0 > edit east S10 | P1 | drama
    0   east: saved S10 (1@east)
    0 > edit east S11 | P2 | drama
    0   east: saved S11 (1@east)
    0 > edit east S12 | P3 | drama
    0   east: saved S12 (1@east)
    0 > edit east S13 | P4 | drama
    0   east: saved S13 (1@east)
    0 > edit east S14 | P5 | drama
    0   east: saved S14 (1@east)
    0 > edit east S15 | P6 | drama
    0   east: saved S15 (1@east)
    0 > edit east S16 | P7 | drama
    0   east: saved S16 (1@east)
    0 > edit east S17 | P8 | drama
    0   east: saved S17 (1@east)
    0 > edit east S18 | P0 | drama
    0   east: saved S18 (1@east)
    0 > edit east S19 | P1 | drama
    0   east: saved S19 (1@east)
    0 > edit east S20 | P2 | drama
    0   east: saved S20 (1@east)
    0 > edit east S21 | P3 | drama
    0   east: saved S21 (1@east)
    0 > edit east S22 | P4 | drama
    0   east: saved S22 (1@east)
    0 > edit east S23 | P5 | drama
    0   east: saved S23 (1@east)
    0 > edit east S24 | P6 | drama
    0   east: saved S24 (1@east)
    0 > edit east S25 | P7 | drama
    0   east: saved S25 (1@east)
    0 > edit east S26 | P8 | drama
    0   east: saved S26 (1@east)
    0 > edit east S27 | P0 | drama
    0   east: saved S27 (1@east)
    0 > edit east S28 | P1 | drama
    0   east: saved S28 (1@east)
    0 > edit east S29 | P2 | drama
    0   east: saved S29 (1@east)
    0 > edit east S30 | P3 | drama
    0   east: saved S30 (1@east)
    0 > edit east S31 | P4 | drama
    0   east: saved S31 (1@east)
    0 > edit east S32 | P5 | drama
    0   east: saved S32 (1@east)
    0 > edit east S33 | P6 | drama
    0   east: saved S33 (1@east)
    0 > edit east S34 | P7 | drama
    0   east: saved S34 (1@east)
    0 > edit east S35 | P8 | drama
    0   east: saved S35 (1@east)
    0 > edit east S36 | P0 | drama
    0   east: saved S36 (1@east)
    0 > edit east S37 | P1 | drama
    0   east: saved S37 (1@east)
    0 > edit east S38 | P2 | drama
    0   east: saved S38 (1@east)
    0 > edit east S39 | P3 | drama
    0   east: saved S39 (1@east)
    0 > edit east S40 | P4 | drama
    0   east: saved S40 (1@east)
    0 > edit east S41 | P5 | drama
    0   east: saved S41 (1@east)
    0 > edit east S42 | P6 | drama
    0   east: saved S42 (1@east)
    0 > edit east S43 | P7 | drama
    0   east: saved S43 (1@east)
    0 > edit east S44 | P8 | drama
    0   east: saved S44 (1@east)
    0 > edit east S45 | P0 | drama
    0   east: saved S45 (1@east)
    0 > edit east S46 | P1 | drama
    0   east: saved S46 (1@east)
    0 > edit east S47 | P2 | drama
    0   east: saved S47 (1@east)
    0 > edit east S48 | P3 | drama
    0   east: saved S48 (1@east)
    0 > edit east S49 | P4 | drama
    0   east: saved S49 (1@east)
    0 > edit east S50 | P5 | drama
    0   east: saved S50 (1@east)
    0 > edit east S51 | P6 | drama
    0   east: saved S51 (1@east)
    0 > edit east S52 | P7 | drama
    0   east: saved S52 (1@east)
    0 > edit east S53 | P8 | drama
    0   east: saved S53 (1@east)
    0 > edit east S54 | P0 | drama
    0   east: saved S54 (1@east)
    0 > edit east S55 | P1 | drama
    0   east: saved S55 (1@east)
    0 > edit east S56 | P2 | drama
    0   east: saved S56 (1@east)
    0 > edit east S57 | P3 | drama
    0   east: saved S57 (1@east)
    0 > edit east S58 | P4 | drama
    0   east: saved S58 (1@east)
    0 > edit east S59 | P5 | drama
    0   east: saved S59 (1@east)
    0 > edit east S60 | P6 | drama
    0   east: saved S60 (1@east)
    0 > edit east S61 | P7 | drama
    0   east: saved S61 (1@east)
    0 > edit east S62 | P8 | drama
    0   east: saved S62 (1@east)
    0 > edit east S63 | P0 | drama
    0   east: saved S63 (1@east)
    0 > edit east S64 | P1 | drama
    0   east: saved S64 (1@east)
    0 > edit east S65 | P2 | drama
    0   east: saved S65 (1@east)
    0 > edit east S66 | P3 | drama
    0   east: saved S66 (1@east)
    0 > edit east S67 | P4 | drama
    0   east: saved S67 (1@east)
    0 > edit east S68 | P5 | drama
    0   east: saved S68 (1@east)
    0 > edit east S69 | P6 | drama
    0   east: saved S69 (1@east)
    0 > edit east S70 | P7 | drama
    0   east: saved S70 (1@east)
    0 > edit west S60 | Q0 | comedy
    0   west: saved S60 (1@west)
    0 > edit west S61 | Q1 | comedy
    0   west: saved S61 (1@west)
    0 > edit west S62 | Q2 | comedy
    0   west: saved S62 (1@west)
    0 > edit west S63 | Q0 | comedy
    0   west: saved S63 (1@west)
    0 > edit west S64 | Q1 | comedy
    0   west: saved S64 (1@west)
    0 > edit west S65 | Q2 | comedy
    0   west: saved S65 (1@west)
    0 > edit west S66 | Q0 | comedy
    0   west: saved S66 (1@west)
    0 > edit west S67 | Q1 | comedy
    0   west: saved S67 (1@west)
    0 > edit west S68 | Q2 | comedy
    0   west: saved S68 (1@west)
    0 > edit west S69 | Q0 | comedy
    0   west: saved S69 (1@west)
    0 > edit west S70 | Q1 | comedy
    0   west: saved S70 (1@west)
    0 > crashing edit north S1 | Q1 | comedy
    0   north: saved S1 (1@north)
    0   north: crashed
    0 > restart north
    0 > hold east performers
    0 > sweep
    0 > wait 25
    5   genres: cleared stray drama / S69, left by a write that 1@west replaced
    8   genres: cleared stray drama / S60, left by a write that 1@west replaced
    9   genres: cleared stray drama / S70, left by a write that 1@west replaced
   11   genres: caught up with S34 (1@east), and repaired 0 stray and 1 missing
   11     missing drama / S34, since 1@east won
   11   performers: caught up with S66 (1@west), and repaired 0 stray and 1 missing
   11     missing Q0 / S66, since 1@west won
   11   performers: caught up with S1 (1@north), and repaired 0 stray and 1 missing
   11     missing Q1 / S1, since 1@north won
   12   genres: cleared stray drama / S67, left by a write that 1@west replaced
   12   genres: caught up with S10 (1@east), and repaired 0 stray and 1 missing
   12     missing drama / S10, since 1@east won
   12   genres: caught up with S23 (1@east), and repaired 0 stray and 1 missing
   12     missing drama / S23, since 1@east won
   12   genres: caught up with S37 (1@east), and repaired 0 stray and 1 missing
   12     missing drama / S37, since 1@east won
   12   genres: caught up with S39 (1@east), and repaired 0 stray and 1 missing
   12     missing drama / S39, since 1@east won
   12   genres: caught up with S63 (1@west), and repaired 1 stray and 0 missing
   12     stray drama / S63, since 1@west won
   12   genres: cleared stray drama / S64, left by a write that 1@west replaced
   13   genres: caught up with S14 (1@east), and repaired 0 stray and 1 missing
   13     missing drama / S14, since 1@east won
   13   genres: caught up with S21 (1@east), and repaired 0 stray and 1 missing
   13     missing drama / S21, since 1@east won
   13   genres: caught up with S51 (1@east), and repaired 0 stray and 1 missing
   13     missing drama / S51, since 1@east won
   13   performers: caught up with S61 (1@west), and repaired 0 stray and 1 missing
   13     missing Q1 / S61, since 1@west won
   13   genres: caught up with S60 (1@west), and repaired 0 stray and 1 missing
   13     missing comedy / S60, since 1@west won
   13   genres: caught up with S62 (1@west), and repaired 1 stray and 0 missing
   13     stray drama / S62, since 1@west won
   14   genres: caught up with S46 (1@east), and repaired 0 stray and 1 missing
   14     missing drama / S46, since 1@east won
   14   genres: caught up with S1 (1@north), and repaired 1 stray and 1 missing
   14     missing comedy / S1, since 1@north won
   14     stray drama / S1, since 1@north won
   15   genres: caught up with S65 (1@west), and repaired 1 stray and 0 missing
   15     stray drama / S65, since 1@west won
   15   genres: cleared stray drama / S68, left by a write that 1@west replaced
   16   genres: caught up with S40 (1@east), and repaired 0 stray and 1 missing
   16     missing drama / S40, since 1@east won
   16   genres: caught up with S45 (1@east), and repaired 0 stray and 1 missing
   16     missing drama / S45, since 1@east won
   17   genres: caught up with S30 (1@east), and repaired 0 stray and 1 missing
   17     missing drama / S30, since 1@east won
   17   genres: caught up with S38 (1@east), and repaired 0 stray and 1 missing
   17     missing drama / S38, since 1@east won
   17   genres: caught up with S66 (1@west), and repaired 1 stray and 0 missing
   17     stray drama / S66, since 1@west won
   20   genres: sweep finished, and repaired 1 stray and 8 missing
   20     missing drama / S19, since 1@east won
   20     missing drama / S20, since 1@east won
   20     missing drama / S31, since 1@east won
   20     missing drama / S48, since 1@east won
   20     missing drama / S5, since 1@east won
   20     missing drama / S57, since 1@east won
   20     missing drama / S6, since 1@east won
   20     missing drama / S9, since 1@east won
   20     stray drama / S61, since 1@west won
   25 > edit east S2 | Q1 | drama
   25   east: saved S2 (2@east)
   25 > wait 15
   40 > heal east performers
   40 > lookup west performer Q1
   40 > lookup east genre comedy
   40 > wait 60
   41   performers: caught up with S10 (1@east), and repaired 0 stray and 1 missing
   41     missing P1 / S10, since 1@east won
   41   performers: caught up with S40 (1@east), and repaired 0 stray and 1 missing
   41     missing P4 / S40, since 1@east won
   41   performers: caught up with S51 (1@east), and repaired 0 stray and 1 missing
   41     missing P6 / S51, since 1@east won
   42   performers: caught up with S8 (1@east), and repaired 0 stray and 1 missing
   42     missing P8 / S8, since 1@east won
   42   performers: caught up with S23 (1@east), and repaired 0 stray and 1 missing
   42     missing P5 / S23, since 1@east won
   42   performers: caught up with S27 (1@east), and repaired 0 stray and 1 missing
   42     missing P0 / S27, since 1@east won
   42   performers: caught up with S52 (1@east), and repaired 0 stray and 1 missing
   42     missing P7 / S52, since 1@east won
   42   performers: caught up with S58 (1@east), and repaired 0 stray and 1 missing
   42     missing P4 / S58, since 1@east won
   42   performers: caught up with S4 (1@east), and repaired 0 stray and 1 missing
   42     missing P4 / S4, since 1@east won
   42   performers: caught up with S31 (1@east), and repaired 0 stray and 1 missing
   42     missing P4 / S31, since 1@east won
   43   performers: caught up with S15 (1@east), and repaired 0 stray and 1 missing
   43     missing P6 / S15, since 1@east won
   43   performers: caught up with S21 (1@east), and repaired 0 stray and 1 missing
   43     missing P3 / S21, since 1@east won
   44   performers: caught up with S12 (1@east), and repaired 0 stray and 1 missing
   44     missing P3 / S12, since 1@east won
   44   performers: caught up with S33 (1@east), and repaired 0 stray and 1 missing
   44     missing P6 / S33, since 1@east won
   44   performers: caught up with S38 (1@east), and repaired 0 stray and 1 missing
   44     missing P2 / S38, since 1@east won
   44   performers: caught up with S46 (1@east), and repaired 0 stray and 1 missing
   44     missing P1 / S46, since 1@east won
   44   performers: caught up with S26 (1@east), and repaired 0 stray and 1 missing
   44     missing P8 / S26, since 1@east won
   44   performers: caught up with S41 (1@east), and repaired 0 stray and 1 missing
   44     missing P5 / S41, since 1@east won
   45   performers: caught up with S13 (1@east), and repaired 0 stray and 1 missing
   45     missing P4 / S13, since 1@east won
   45   performers: caught up with S36 (1@east), and repaired 0 stray and 1 missing
   45     missing P0 / S36, since 1@east won
   45   performers: caught up with S45 (1@east), and repaired 0 stray and 1 missing
   45     missing P0 / S45, since 1@east won
   45   performers: caught up with S48 (1@east), and repaired 0 stray and 1 missing
   45     missing P3 / S48, since 1@east won
   45   performers: caught up with S11 (1@east), and repaired 0 stray and 1 missing
   45     missing P2 / S11, since 1@east won
   46   performers: caught up with S14 (1@east), and repaired 0 stray and 1 missing
   46     missing P5 / S14, since 1@east won
   46   performers: caught up with S29 (1@east), and repaired 0 stray and 1 missing
   46     missing P2 / S29, since 1@east won
   46   performers: caught up with S37 (1@east), and repaired 0 stray and 1 missing
   46     missing P1 / S37, since 1@east won
   47   performers: caught up with S16 (1@east), and repaired 0 stray and 1 missing
   47     missing P7 / S16, since 1@east won
   47   performers: caught up with S19 (1@east), and repaired 0 stray and 1 missing
   47     missing P1 / S19, since 1@east won
   47   performers: caught up with S3 (1@east), and repaired 0 stray and 1 missing
   47     missing P3 / S3, since 1@east won
   48   performers: caught up with S18 (1@east), and repaired 0 stray and 1 missing
   48     missing P0 / S18, since 1@east won
   49   west: performer Q1 -> S1 (1@north), S2 (2@east), S61 (1@west), S64 (1@west), S67 (1@west), S70 (1@west)
   56   performers: caught up with S47 (1@east), and repaired 0 stray and 1 missing
   56     missing P2 / S47, since 1@east won
   56   east: genre comedy -> S1 (1@north), S60 (1@west), S61 (1@west), S62 (1@west), S63 (1@west), S64 (1@west), S65 (1@west), S66 (1@west), S67 (1@west), S68 (1@west), S69 (1@west), S70 (1@west)
   68   performers: sweep finished, and repaired 0 stray and 0 missing
  100 > backlog
  100   nothing is owed
  100 > settle
  100 > check
  100   every region has the winning records
  100   performers: equals a rebuilt index
  100   genres: equals a rebuilt index
