// One worker, and what they can be asked to do.
import ./names { Skill }

pub data Worker { skills: List<Skill> = [] }
