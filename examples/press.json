{
  "languages": ["de", "en", "fr"],
  "features": ["hydraulic"],
  "variants": [
    {"id": "P100"},
    {"id": "P200", "features": ["hydraulic"]},
    {"id": "P400", "features": ["hydraulic"]}
  ],
  "hazards": ["shock", "oil-jet", "heat"],
  "precautions": ["lockout"],
  "rules": [
    {"hazard": "shock", "level": "warning", "precautions": ["lockout"]},
    {"hazard": "shock", "level": "danger", "only": ["P400"]},
    {"hazard": "oil-jet", "level": "warning"},
    {"hazard": "heat", "level": "caution"}
  ],
  "warnings": [
    {"id": "live-parts", "hazard": "shock", "level": "warning",
     "text": {"de": "Spannungsführende Teile!", "en": "Live parts!", "fr": "Pièces sous tension !"}},
    {"id": "pressure", "hazard": "oil-jet", "level": "warning",
     "text": {"de": "Öl steht unter Druck!", "en": "Oil under pressure!", "fr": "Huile sous pression !"}},
    {"id": "hot-surface", "hazard": "heat", "level": "caution",
     "text": {"de": "Heiße Oberfläche!"}}
  ],
  "steps": [
    {"id": "lock-main-switch", "takes": ["lockout"]},
    {"id": "unlock-main-switch", "undoes": ["lockout"]},
    {"id": "open-cabinet", "warnings": ["live-parts"], "exposes": ["shock"]},
    {"id": "replace-fuse"},
    {"id": "close-cabinet", "removes": ["shock"]},
    {"id": "read-gauge"},
    {"id": "bleed-line", "warnings": ["pressure"]},
    {"id": "unscrew-filter", "exposes": ["oil-jet"]},
    {"id": "fit-filter", "removes": ["oil-jet"]},
    {"id": "clean-motor", "warnings": ["hot-surface"], "exposes": ["heat"]}
  ],
  "procedures": [
    {"id": "change-fuse", "steps": [
      {"step": "lock-main-switch"},
      {"step": "open-cabinet"},
      {"step": "replace-fuse"},
      {"step": "close-cabinet"},
      {"step": "unlock-main-switch"}
    ]},
    {"id": "change-filter", "only": ["hydraulic"], "steps": [
      {"step": "read-gauge", "branches": [{"if": "the gauge shows 0 bar", "goto": "filter"}]},
      {"step": "bleed-line"},
      {"step": "unscrew-filter", "label": "filter"},
      {"step": "fit-filter"},
      {"step": "clean-motor", "only": ["P400"]}
    ]}
  ]
}
