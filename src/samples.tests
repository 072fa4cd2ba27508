// Builds the input files for tests.

pub const weather_header = "date,temperature_c,humidity_percent,rain_mm\n"
pub const stacks_header = "stack,species,built,stacked_liters,moisture_percent,covered\n"
pub const orders_header = "customer,placed,species,liters,measure,max_moisture_percent,wanted\n"
