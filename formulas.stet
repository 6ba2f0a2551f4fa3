pub module
