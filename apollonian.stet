// Fills the gaps between touching circles with ever smaller ones.

pub module

import ./groups
import ./plane

pub type Group = groups.Group
pub type GroupError = groups.GroupError
pub type Point = plane.Point
pub type Shape = plane.Shape
