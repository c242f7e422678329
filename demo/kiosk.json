{
  "memory_mb": 512,
  "airlines": [
    {"code": "BA", "name": "British Airways", "memory_mb": 256, "services": ["check_in", "boarding_pass", "bag_tags"]},
    {"code": "LH", "name": "Lufthansa", "memory_mb": 192, "services": ["check_in", "boarding_pass"]},
    {"code": "QF", "name": "Qantas", "memory_mb": 256, "services": ["check_in", "passport_check", "boarding_pass", "bag_tags"]}
  ],
  "watched_printers": ["tag_printer"],
  "seconds": {"idle": 20, "warning": 10, "gap": 30}
}
