// Decides who may interrupt whom, among activities that compete for a speaker or a screen.

pub module

part rules
