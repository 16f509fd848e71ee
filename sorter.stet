// Decides where each parcel on a loop of tilting trays should drop.
