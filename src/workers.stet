// One worker, and what they can be asked to do.
import ./names { Skill }
import ./spans { Hours }

pub data Worker { skills: List<Skill> = [], shifts: Hours = Hours {} }
