# Sleeping Sensor Gateway

An MQTT-SN 1.2 gateway over UDP, for greenhouse nodes that sleep most of the day.
