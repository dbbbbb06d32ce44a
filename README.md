# Heat Pump Season Notebook

A collector that joins separate heat and electricity readings, to measure a home heat pump's real efficiency and learn how much warmth the house needs.
