# Parcel Loop Sorter
A library for the C control program of a tilt-tray sorter. It decides where each parcel drops.
