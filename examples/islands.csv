name,latitude,longitude
Suva,-18.14,178.44
Apia,-13.83,-171.77
Nukuʻalofa,-21.14,-175.2
Nouméa,-22.28,166.46
Port Vila,-17.73,168.32
Funafuti,-8.52,179.2
Auckland,-36.85,174.76
