PASS change-fuse: P100, P200
FAIL change-fuse: P400

  understated: step 2 exposes "shock", which needs the signal word DANGER, but "live-parts" only has WARNING
       1. lock-main-switch
    -> 2. open-cabinet
    variants: P400

FAIL change-filter: P200, P400

  missing: step 3 exposes "oil-jet" without a warning
       1. read-gauge
    -> 3. unscrew-filter (if the gauge shows 0 bar)
    variants: P200, P400

  untranslated: step 5 exposes "heat", and "hot-surface" lacks a translation
       1. read-gauge
       3. unscrew-filter (if the gauge shows 0 bar)
       4. fit-filter
    -> 5. clean-motor
    languages: en, fr
    variants: P400

