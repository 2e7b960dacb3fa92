// Fills the gaps between touching circles with ever smaller ones.

pub module
