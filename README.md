# Game Memory Watch Hub

A broker that turns an emulator's memory writes into named value changes.
